// Where an analyst decides one request.
import ../../share/area { still_on_map, toggled }
import ../../src/city
import ../../src/review
import ./decision_card { DecisionCard }
import ./figure_map { Confidential, ReviewMap }
import ./findings
import ./layout { Layout }
import ./offer_card { OfferCard }
import ./status_views { History, StatusBadge }
import ./wording

view ReviewScreen(id: Text) at "/desk/{id}" in Layout {
  live review = await Server.review.one(id)
  live city = await Server.city.overview()
  live standing = @review.proposal.standing
  live words = @review.proposal.wording
  live places = @words.naming.on_map(@city.neighborhoods)
  live is_open = @standing.status.is_open()

  // What the analyst is thinking of adding to the area, and how that would fare.
  var picked = Set<Int>()
  live added = if @is_open {
    still_on_map(@picked, @city.neighborhoods).difference(@standing.area)
  } else {
    Set()
  }

  live trial = Server.review.try_area(@review.count_id, @standing.area.union(@added))
  live on_map = if @added.is_empty() { @review.found } else { @trial }

  <title>"Review: {@review.title}"</title>
  <header>
    <hgroup>
      <h1>{@review.title}</h1>
      <p>"{@review.requester} asks for {wording.in_full(@words.naming)}"</p>
    </hgroup>
    <StatusBadge status={@standing.status}/>
  </header>
  <div class="workspace">
    <div class="stack">
      <div class="card stack">
        <div class="row">
          <Confidential/><a class="end" href="/counts/{@review.count_id}">"Edit the figures"</a>
        </div>
        <ReviewMap
          city={@places}
          figures={@review.figures}
          area={@standing.area}
          added={if @added.is_empty() { @standing.offered_extra() } else { @added }}
          exposed={
            if @is_open and @on_map is some(found) { findings.exposed_by(found) } else { Set() }
          }
          is_open={@is_open}
          on.pick={@picked = toggled(@picked, value)}
        />
      </div>
      <div class="card stack">
        if not @review.purpose.is_blank() { <blockquote>{@review.purpose}</blockquote> }
        <History updates={@review.updates} naming={@words.naming} city={@places}/>
      </div>
    </div>
    <div class="stack">
      <DecisionCard review={@review} city={@city}/>
      if @is_open {
        <OfferCard
          standing={@standing}
          suggestions={@review.suggestions}
          added={@added}
          trial={@trial}
          city={@city}
          on.choose={@picked = value}
        />
      }
    </div>
  </div>
}
