// The eight people in the set: the player, and the seven guests who may hear her.

pub type Ears = deaf | ordinary | sharp

pub table Guest | title: Str      | ears: Ears {
  bell          | "Miss Bell"     | :ordinary
  dacre         | "Mr. Dacre"     | :ordinary
  gore          | "General Gore"  | :deaf
  eames         | "Mr. Eames"     | :ordinary
  fitch         | "Mrs. Fitch"    | :sharp
  crewe         | "Lady Crewe"    | :ordinary
  ashby         | "Captain Ashby" | :ordinary
}

pub type Dancer = you | guest(Guest)
