part of report

// What a listing has, partway through its route.

spec fn Listing.is_of(self, title: [u8], steps: [Step], fact: Str, made: Quotes) -> Bool {
  @quotes.all.size <= steps.size
    and @rest == steps[@quotes.all.size..]
    and are_quotes(@quotes.all, steps, made)
    and @text == listed(title, steps, @quotes.all, fact)
}

// What `add_if_next` does.
spec fn Listing.becomes(self, after: Listing, quote: Quote, fact: Str) -> Bool {
  if @rest.size == 0 or @rest[0].spot != quote.spot {
    return after.text == @text and after.rest == @rest and after.quotes == @quotes
  }

  after.text == @text + quote.text + ending(@rest[0].reveals, fact)
    and after.rest == @rest[1..]
    and after.quotes.all == @quotes.all + [quote]
}

proof fn listing_a_step(
  before: Listing,
  after: Listing,
  title: [u8],
  steps: [Step],
  fact: Str,
  made: Quotes,
  quote: Quote,
) {
  require before.is_of(title, steps, fact, made) and before.becomes(after, quote, fact)
  claim after.is_of(title, steps, fact, Quotes { all: made.all + [quote] })
}
