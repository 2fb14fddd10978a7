// The eight people in the set: the player, and the seven guests who may hear her.

pub type Ears = deaf | ordinary | sharp

// Letters are opened in this order, so the Captain comes last.
pub table Guest | title: Str      | surname: Str | ears: Ears {
  bell          | "Miss Bell"     | "Bell"       | :ordinary
  dacre         | "Mr. Dacre"     | "Dacre"      | :ordinary
  gore          | "General Gore"  | "Gore"       | :deaf
  eames         | "Mr. Eames"     | "Eames"      | :ordinary
  fitch         | "Mrs. Fitch"    | "Fitch"      | :sharp
  crewe         | "Lady Crewe"    | "Crewe"      | :ordinary
  ashby         | "Captain Ashby" | "Ashby"      | :ordinary
}

pub type Dancer = you | guest(Guest)
