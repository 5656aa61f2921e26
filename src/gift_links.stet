// A gift link is signed with a key that every region has, so a region can honor one that it has
// never heard of, even in a split.
import sha256
import ./history { Article }

pub type GiftKey = Text where it.size >= 16  // The signature needs a key this long.
pub type LinkName = distinct Text
pub data GiftLink { signature: [u8; 32] }

pub fn sign(key: GiftKey, article: Article) -> GiftLink {
  GiftLink { signature: sha256.sign(key, Text(article)).to_send() }
}

pub fn GiftLink.opens(self, key: GiftKey, article: Article) -> Bool {
  sha256.verify(key, Text(article), @signature)
}

test "a link opens its own article, under the paper's own key" {
  link = sign("the newspaper's key", Article("tides"))
  expect link.opens("the newspaper's key", Article("tides"))
  expect not link.opens("the newspaper's key", Article("vote"))
  expect not sign("a forger's best guess", Article("tides"))
    .opens("the newspaper's key", Article("tides"))
}

test "a link opens no article whose name is nearly its own" (name: Text) {
  link = sign("the newspaper's key", Article("{name}a"))
  expect link.opens("the newspaper's key", Article("{name}a"))
  for ending in ["", "A", "a ", "aa"] {
    expect not link.opens("the newspaper's key", Article("{name}{ending}"))
  }
}

test "a link with any byte changed opens nothing" {
  var link = sign("the newspaper's key", Article("tides"))
  link.signature[each(0..32)] ^= 1
  expect not link.opens("the newspaper's key", Article("tides"))
}
