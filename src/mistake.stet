// The reasons why a recipe refuses a call that would build it.

pub type Mistake =
  | duplicate_name(Text)
  | out_of_scope
  | not_at_top_level
  | uneven_row(Size)
  | wrong_argument_count(Size)  // How many the subroutine takes.
  | not_in_subroutine

Mistake is Shown {
  fn text(self) -> Text {
    match self {
      :duplicate_name(name) => "there's already an unknown named \"{name}\""
      :out_of_scope => "something was used outside the recipe, block or subroutine that made it"
      :not_at_top_level => "this can't be declared inside a branch, a loop or a subroutine"
      :uneven_row(row) => "row {row} of the table isn't as long as row 0"
      :wrong_argument_count(count) =>
        "the subroutine takes {count.with_noun("argument", "arguments")}"
      :not_in_subroutine => "only a subroutine's body can recurse"
    }
  }
}
