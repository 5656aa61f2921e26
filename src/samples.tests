// So few identities and articles that generated records often overlap.
import random
import ./history { Article, Payment }
import ./readers { Identity }
import ./records { Grant, Record }

pub type Browser = phone | laptop | library
pub type Account = ann | bob
pub type Visitor = anonymous(Browser) | signed_in(Account)
pub type Story = tides | vote | opera | chess
pub type SampleRecord = opened(Visitor, Story, Payment) | signed_in(Browser, Account)

pub fn visitors() -> List<Visitor> {
  Browser.all.map(browser => Visitor.anonymous(browser))
    + Account.all.map(account => Visitor.signed_in(account))
}

pub fn Visitor.identity(self) -> Identity {
  match self {
    :anonymous(browser) => Identity("anon-{browser.name}")
    :signed_in(account) => Identity(account.name)
  }
}

pub fn Story.article(self) -> Article { Article(@name) }

pub fn SampleRecord.record(self) -> Record {
  match self {
    :opened(visitor, story, payment) =>
      :grant(Grant { identity: visitor.identity(), article: story.article(), payment })
    :signed_in(browser, account) =>
      :sign_in(Visitor.anonymous(browser).identity(), Visitor.signed_in(account).identity())
  }
}

pub fn pick<T: Copy>(edit rng: random.Rng, items: [T]) -> T { items[rng.below(items.size)] }
