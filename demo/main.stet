// Checks some name templates before any name has been generated.
import partly { Alphabet, Bounds, PartialText, join, literal, unknown }

fn report(title: Str, name: PartialText) {
  Console.print("{title}: {name}")
  Console.print("  fits in 32 characters: {name.has_length(Bounds.at_most(32))}")
  Console.print("  contains a slash: {name.contains("/")}")
  Console.print("  is \"admin\": {name.equals(literal("admin"))}")
}

fn main() {
  user = unknown(Bounds.between(1, 40), Alphabet.range('a', 'z'))
  build = unknown(Bounds.between(1, 6), Alphabet.range('0', '9'))
  title = unknown(Bounds.at_least(0))

  // {if live}web-prod{else}web-test{end}-{user}-{build}
  stage = literal("web-prod").either(literal("web-test"))
  report("host", join([stage, literal("-"), user, literal("-"), build]))

  // The same, with the user's name cut to 16 characters.
  report("short host", join([stage, literal("-"), user.first(16), literal("-"), build]))

  // Nothing is known about a title, so it could be anything.
  report("upload", title.trim().first(32))

  // /home{for folder in folders}/{folder}{end}
  report("path", partly.settle(literal("/home"), path => join([path, literal("/"), user])))
}
