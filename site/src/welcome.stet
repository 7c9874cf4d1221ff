// The welcome that's on show.
import ./drawing { traveler }
import ./hall
import ./puppet { Puppet }
import ./sample

pub live picture = sample.first_drawing()
pub live crowd = hall.crowd_of(@picture)
pub live traveler_puppet = Puppet.of(@picture.marks_of(traveler))
