import ./fakes { never_cancel, input_of, origin, parser_after, path_of, tokens_of }
import ./favorites { Favorites }
import ./input { Options }
import ./parser { Parser }

with Parser = parser_after("n")

// The cost and the reach of a repair, after the parser has accepted one number.
fn vetted(rest: Str, steps: Str) -> (Int, Size)? uses Parser {
  repair = vet(origin, input_of(rest, Options { lookahead: 6 }), path_of(steps), never_cancel)
  expect Parser.copies.is_empty()
  repair.map(found => (found.cost, found.reach))
}

test vetted {
  // Three tokens have to follow the last edit.
  "n+n?", "i+"                  => (1, 3)
  "n+?", "i+"                   => none
  "?+n?", "d?"                  => none
  "?+n+?", "d?"                 => (1, 4)
  // Fewer will do, but only if the input is then complete.
  "n", "i+"                     => (1, 2)
  "n+", "i+"                    => none
  "n+", "i+ an a+ in"           => (2, 3)
  // The steps themselves have to be accepted.
  "+n", "i)"                    => none
  // And they have to fit the input.
  "?", "dn"                     => none
  "", "d?"                      => none
  // The reach is cut off at the lookahead, and the required tokens aren't.
  "n+n+n+n+n", "i+"             => (1, 6)
  "?????+n?", "d? d? d? d? d?"  => none
  "?????+n+?", "d? d? d? d? d?" => (5, 6)
}

// How far back a repair starts and its reach, when the earlier tokens `+n+n+n` follow the number.
fn vetted_earlier(rest: Str, start: Size, steps: Str) -> (Size, Size)? uses Parser {
  input = Input { ..input_of("+n+n+n" + rest, Options { lookahead: 6 }), failure: 6 }
  repair = vet(origin, input, path_of(steps, start), never_cancel)
  expect Parser.copies.is_empty()
  repair.map(found => (found.back, found.reach))
}

test vetted_earlier {
  // The rejected token is the first of the three that are required, however early the edit is.
  ")+n?", 1, "i("        => (5, 3)
  ")+?", 1, "i("         => none
  "?", 1, "i("           => none
  ")", 1, "i("           => (5, 2)
  // After a later edit, they count from that.
  "?+n+?", 6, "d?"       => (0, 4)
  "?)+n?", 5, "i( an d?" => (1, 4)
  "?)+?", 5, "i( an d?"  => none
  // The steps have to fit the input where they start, which can't be past the rejected token.
  "n", 5, "dn"           => (1, 2)
  "n", 4, "dn"           => none
  "+?n", 7, "d?"         => none
  // The lookahead counts from the rejected token.
  ")+n+n+n+n", 1, "i("   => (5, 6)
}

test "a repair isn't accepted if an earlier token before it is rejected" {
  input = Input { ..input_of("?n"), failure: 1 }
  expect vet(origin, input, path_of("i+", 1), never_cancel) is none
}

test "repairs are ranked by cost, and then by how far they get" {
  cheap = path_of("i+")
  near = path_of("i+ in i+")
  far = path_of("i+ i( i(")
  ranked = vet_and_rank(origin, input_of("n+n))"), [near, far, cheap], never_cancel)
  expect ranked.map(repair => repair.steps) == [cheap.steps, far.steps, near.steps]
  expect ranked.map(repair => (repair.cost, repair.reach)) == [(1, 3), (3, 6), (3, 3)]
}

test "favorites only rank the repairs that tie on cost and reach" {
  input = Input { ..input_of("n+n))"), favorites: Favorites.of(tokens_of("*")) }
  paths = ["i* in i+", "i+ i( i(", "i* i( i(", "i+"].map(text => path_of(text))
  ranked = vet_and_rank(origin, input, paths, never_cancel)
  expect ranked.map(repair => repair.steps) == [3, 2, 1, 0].map(at => paths[at].steps)
}

test "a proposal that doesn't work is never shown" {
  expect vet_and_rank(
    origin,
    input_of("n"),
    [path_of("i+"), path_of("i)")],
    never_cancel,
  ) fails InconsistentParser {}
}
