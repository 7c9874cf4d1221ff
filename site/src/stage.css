#hall {
  display: block;
  width: 100%;
  cursor: crosshair;
  touch-action: none;
  user-select: none;
  -webkit-user-select: none;
}

#hall.gift { cursor: default }
#hall.moving { cursor: move }
