import ./samples { garden_king, king, king_of_unknown_view, twin }

expect agreed([king, king]) == king
expect agreed([king, garden_king]) == king_of_unknown_view
expect agreed([king, king_of_unknown_view]) == king_of_unknown_view

// A majority isn't enough.
expect agreed([king, king, twin]).beds is none

expect is_disputed([king_of_unknown_view, king, garden_king], :view)
expect not is_disputed([king_of_unknown_view, king, twin], :view)
