// The articles that one reader has opened in one month.

pub type Article = distinct Text

// How a reader came to have an article. A refund leaves them the article, for no credit.
pub type Payment = credit | refund | gift

pub type History {
  pub readonly charged: Set<Article> = Set(),
  pub readonly refunded: Set<Article> = Set(),
  pub readonly gifted: Set<Article> = Set(),
}
  // A gifted or refunded article uses no credit. Any other uses one, as a set can't hold it twice.
  claim every article in @gifted { not @charged.has(article) }
  claim every article in @refunded { not @charged.has(article) and not @gifted.has(article) }

pub fn History.new() -> History { History {} }

pub fn History.has(self, article: Article) -> Bool { @charged.has(article) or @is_free(article) }

pub fn History.is_free(self, article: Article) -> Bool {
  @gifted.has(article) or @refunded.has(article)
}

pub fn History.credits_used(self) -> Size { @charged.size }

// A gift wins over a refund, and both win over a credit, so the order of additions doesn't matter.
pub fn History.add(edit self, article: Article, payment: Payment) {
  claim every each: Article { @has(each) == ((old self).has(each) or each == article) }
  claim every each: Article {
    @gifted.has(each) == ((old @gifted).has(each) or (each == article and payment == :gift))
  }

  claim every each: Article {
    @is_free(each) == ((old self).is_free(each) or (each == article and payment != :credit))
  }

  match payment {
    :credit => if not @is_free(article) { @charged.add(article) }
    :refund => if not @gifted.has(article) {
      @charged.swap_remove(article)
      @refunded.add(article)
    }
    :gift => {
      @charged.swap_remove(article)
      @refunded.swap_remove(article)
      @gifted.add(article)
    }
  }
}

pub fn History.absorb(edit self, other: History) {
  claim every article: Article {
    @has(article) == ((old self).has(article) or other.has(article))
  }

  claim every article: Article {
    @gifted.has(article) == ((old @gifted).has(article) or other.gifted.has(article))
  }

  claim every article: Article {
    @is_free(article) == ((old self).is_free(article) or other.is_free(article))
  }

  @add_all(other.charged, :credit)
  @add_all(other.refunded, :refund)
  @add_all(other.gifted, :gift)
}

fn History.add_all(edit self, articles: Set<Article>, payment: Payment) {
  claim every each: Article { @has(each) == ((old self).has(each) or articles.has(each)) }
  claim every each: Article {
    @gifted.has(each) == ((old @gifted).has(each) or (articles.has(each) and payment == :gift))
  }

  claim every each: Article {
    @is_free(each) == ((old self).is_free(each) or (articles.has(each) and payment != :credit))
  }

  for article in articles { @add(article, payment) }
}
