# A Word Between Figures

A game for the terminal: one country dance in which to clear up a misunderstanding.
