// The end-to-end claims. Each part follows whole uses of the package, from building a schedule to
// reading its outputs, and compares those with the standard sort. No importer runs them. proofs/ is
// different, and has the lemmas behind each module's own claims.
//
// A generic function is only proved for the types that it's called with, so the parts also decide
// which types of item README.md can call proved. Keep this file's name, which is how Stet knows to
// prove it together with the modules that it imports, as one library.

must not panic

part end_to_end/nans, end_to_end/items, end_to_end/tables

import ./columns { column, has_width, width_of }
import ./edges { kept }
import ./orders { has_rank_by }
import ./schedules { Edge, Offset }
import ./steps { is_less, outcome }
import ./windows { kept_in_row, kept_rows, window_at, window_in }
