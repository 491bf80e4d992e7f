// The ways to make a bend. Files give each by its name, and reasons by its title.

pub table Method | title: Str {
  air            | "air bending"
  bottom         | "bottoming"
  coin           | "coining"
  hem            | "hemming"
}
