import ./samples { garden_king, king, king_of_unknown_view, twin }

expect agreed([king, king]) == king
expect agreed([king, garden_king]) == king_of_unknown_view
expect agreed([king, king_of_unknown_view]) == king_of_unknown_view

// A majority isn't enough.
expect agreed([king, king, twin]).beds is none
