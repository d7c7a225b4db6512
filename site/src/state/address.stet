// The page's address. It always names the cheese, so it can be shared, and Back returns to the one
// before. links.stet opens whatever it names.
import router
import ../rules/label { Label }
import ../rules/link

pub fn cheese_code() -> Text? { router.query("cheese") }
pub fn slices_code() -> Text? { router.query("slices") }

pub fn named_cheese() -> Label? { Label.parse(try cheese_code()) }

pub fn go_to(next: Label) { router.push(link.plain_query(next)) }

// Back won't return to the address that this replaces.
pub fn make_plain(label: Label) { router.replace(link.plain_query(label)) }
