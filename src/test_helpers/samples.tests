// So few identities and articles that generated records often overlap.
import random
import ../gift_links { LinkName }
import ../history { Article, Payment }
import ../readers { Identity }
import ../records { Grant, LinkUse, Record, Role }

pub type Browser = phone | laptop | library
pub type Account = ann | bob
pub type Visitor = anonymous(Browser) | signed_in(Account)
pub type Story = tides | vote | opera | chess

pub type SampleRecord =
  | opened(Visitor, Story, Payment)
  | signed_in(Browser, Account)
  | used_link(Visitor, link: Int, Role)

pub fn visitors() -> List<Visitor> {
  Browser.all.map(browser => Visitor.anonymous(browser))
    + Account.all.map(account => Visitor.signed_in(account))
}

pub fn Visitor.identity(self) -> Identity {
  match self {
    :anonymous(browser) => Identity("anon-{browser.name}")
    :signed_in(account) => Identity(account.name)
  }
}

pub fn Story.article(self) -> Article { Article(@name) }

pub fn link_name(link: Int) -> LinkName { LinkName("link-{link}") }

pub fn SampleRecord.record(self) -> Record {
  match self {
    :opened(visitor, story, payment) =>
      :grant(Grant { identity: visitor.identity(), article: story.article(), payment })
    :signed_in(browser, account) =>
      :sign_in(Visitor.anonymous(browser).identity(), Visitor.signed_in(account).identity())
    :used_link(visitor, link, role) =>
      :link_use(LinkUse { identity: visitor.identity(), link: link_name(link), role })
  }
}

pub fn pick<T: Copy>(edit rng: random.Rng, items: [T]) -> T { items[rng.below(items.size)] }
