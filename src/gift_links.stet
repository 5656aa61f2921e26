// A gift link is signed with a key that every region has, so a region can honor one that it has
// never heard of, even in a split.
import sha256
import ./history { Article }
import ./months { Month }
import ./readers { Identity }

pub type GiftKey = Text where it.size >= 16  // The signature needs a key this long.
pub type LinkName = distinct Text

// What a reader's link says about itself. The newspaper's own links have no terms, and no limits.
pub data Terms { name: LinkName, giver: Identity, month: Month }

pub data GiftLink { terms: Terms?, signature: [u8; 32] }

// The sizes keep two different links from having the same text.
fn signed_text(article: Article, terms: Terms?) -> Text {
  Terms { name, giver, month } = terms else return "shared {article}"
  "given {month} {Text(name).size} {Text(giver).size} {name} {giver} {article}"
}

pub fn sign(key: GiftKey, article: Article, take terms: Terms? = none) -> GiftLink {
  GiftLink { signature: sha256.sign(key, signed_text(article, terms)).to_send(), terms }
}

pub fn GiftLink.opens(self, key: GiftKey, article: Article) -> Bool {
  sha256.verify(key, signed_text(article, @terms), @signature)
}

test "a link opens its own article, under the paper's own key" {
  link = sign("the newspaper's key", Article("tides"))
  expect link.opens("the newspaper's key", Article("tides"))
  expect not link.opens("the newspaper's key", Article("vote"))
  expect not sign("a forger's best guess", Article("tides"))
    .opens("the newspaper's key", Article("tides"))
}

test "a link opens no article whose name is nearly its own" (name: Text) {
  link = sign("the newspaper's key", Article("{name}a"))
  expect link.opens("the newspaper's key", Article("{name}a"))
  for ending in ["", "A", "a ", "aa"] {
    expect not link.opens("the newspaper's key", Article("{name}{ending}"))
  }
}

test "a link with any byte changed opens nothing" {
  var link = sign("the newspaper's key", Article("tides"))
  link.signature[each(0..32)] ^= 1
  expect not link.opens("the newspaper's key", Article("tides"))
}

test "a reader's link opens nothing once its terms are changed or removed" {
  terms = Terms { name: LinkName("pass"), giver: Identity("ann b"), month: 5 }
  var link = sign("the newspaper's key", Article("tides"), terms)
  expect link.opens("the newspaper's key", Article("tides"))

  link.terms = each(
    some(Terms { ..terms, name: LinkName("spare") }),
    some(Terms { ..terms, giver: Identity("bob") }),
    some(Terms { ..terms, month: 6 }),
    some(Terms { ..terms, name: LinkName("pass ann"), giver: Identity("b") }),
    none,
  )
  expect not link.opens("the newspaper's key", Article("tides"))
}
