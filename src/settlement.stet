// Works out what a dealer's statement comes to.
import json { Json }
import sql { Row }
import ./values { Money }

// The debt that the last statement left, as a negative amount, and the entries since.
pub data Sums is Json, Row { brought_forward: Money, credited: Money, taken_back: Money }

pub fn Sums.total(self) -> Money { @brought_forward + @credited - @taken_back }
