// The articles that one reader has opened in one month.

pub type Article = distinct Text
pub type Payment = credit | gift

pub type History {
  pub readonly charged: Set<Article> = Set(),
  pub readonly gifted: Set<Article> = Set(),
}
  // A gifted article uses no credit. Any other uses one, since a set can't hold it twice.
  claim every article in @gifted { not @charged.has(article) }

pub fn History.new() -> History { History {} }

pub fn History.has(self, article: Article) -> Bool { @charged.has(article) or @gifted.has(article) }

pub fn History.credits_used(self) -> Size { @charged.size }

// A gift wins over a credit, whichever came first, so the order of additions doesn't matter.
pub fn History.add(edit self, article: Article, payment: Payment) {
  claim every each: Article { @has(each) == ((old self).has(each) or each == article) }
  claim every each: Article {
    @gifted.has(each) == ((old @gifted).has(each) or (each == article and payment == :gift))
  }

  match payment {
    :credit => if not @gifted.has(article) { @charged.add(article) }
    :gift => {
      @charged.swap_remove(article)
      @gifted.add(article)
    }
  }
}

pub fn History.absorb(edit self, other: History) {
  claim every article: Article {
    @has(article) == ((old self).has(article) or other.has(article))
  }

  claim every article: Article {
    @gifted.has(article) == ((old @gifted).has(article) or other.gifted.has(article))
  }

  for article in other.charged { @add(article, :credit) }
  for article in other.gifted { @add(article, :gift) }
}
