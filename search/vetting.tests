import ./fakes { never_cancel, input_of, origin, parser_after, steps_of }
import ./input { Options }
import ./parser { Parser }

with Parser = parser_after("n")

// The cost and the reach of a repair, after the parser has accepted one number.
fn vetted(rest: Str, steps: Str) -> (Int, Size)? uses Parser {
  repair = vet(origin, input_of(rest, Options { lookahead: 6 }), steps_of(steps), never_cancel)
  expect Parser.copies.is_empty()
  repair.map(found => (found.cost, found.reach))
}

test vetted {
  // Three tokens have to follow the last edit.
  "n+n?", "i+"                  => (1, 3)
  "n+?", "i+"                   => none
  "?+n?", "d?"                  => none
  "?+n+?", "d?"                 => (1, 4)
  // Fewer will do, but only if the input is then complete.
  "n", "i+"                     => (1, 2)
  "n+", "i+"                    => none
  "n+", "i+ an a+ in"           => (2, 3)
  // The steps themselves have to be accepted.
  "+n", "i)"                    => none
  // And they have to fit the input.
  "?", "dn"                     => none
  "", "d?"                      => none
  // The reach is cut off at the lookahead, and the required tokens aren't.
  "n+n+n+n+n", "i+"             => (1, 6)
  "?????+n?", "d? d? d? d? d?"  => none
  "?????+n+?", "d? d? d? d? d?" => (5, 6)
}

test "repairs are ranked by cost, and then by how far they get" {
  cheap = steps_of("i+")
  near = steps_of("i+ in i+")
  far = steps_of("i+ i( i(")
  ranked = vet_and_rank(origin, input_of("n+n))"), [near, far, cheap], never_cancel)
  expect ranked.map(repair => repair.steps) == [cheap, far, near]
  expect ranked.map(repair => (repair.cost, repair.reach)) == [(1, 3), (3, 6), (3, 3)]
}

test "a proposal that doesn't work is never shown" {
  expect vet_and_rank(
    origin,
    input_of("n"),
    [steps_of("i+"), steps_of("i)")],
    never_cancel,
  ) fails InconsistentParser {}
}
