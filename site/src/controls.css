.controls { display: flex; flex-wrap: wrap; align-items: center; gap: 8px 16px }
.controls p { flex: 1; margin: 0 }
.who { display: flex; flex: 1; align-items: center; gap: 10px; white-space: nowrap }
.who input { width: 100%; max-width: 16rem }

@media (max-width: 560px) {
  .controls { justify-content: space-between }
  .controls p { flex-basis: 100%; order: 1 }
  .who { flex-basis: 100% }
}
