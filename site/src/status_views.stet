// How a request's status and its history are shown, to its requester and to analysts alike.
import locale
import ../../share/area_names { Naming }
import ../../share/map { Neighborhood }
import ../../share/status { Status, Update }
import ./wording

pub view StatusBadge(status: Status) {
  match status {
    :waiting => <span class="badge">"With the analysts"</span>
    :offered(_) => <span class="badge warning">"Wider area offered"</span>
    :answered(_) => <span class="badge success">"Answered"</span>
    :refused(_) => <span class="badge danger">"Refused"</span>
    :withdrawn => <span class="badge">"Withdrawn"</span>
  }
}

// `naming` is for the area that the request has now.
pub view History(updates: List<Update>, naming: Naming, city: List<Neighborhood>) {
  <ol class="history" aria-label="History">
    for i, update in updates key i {
      <li>
        <p>
          {what_happened(update, if i > 0 { updates[i - 1].status } else { none }, naming, city)}
        </p>
        <small class="muted">
          {locale.date_time(update.at)}
          if update.by is some(name) { " · {name}" }
        </small>
      </li>
    }
  </ol>
}

fn what_happened(
  update: Update,
  previous: read Status?,
  naming: Naming,
  city: [Neighborhood],
) -> Text {
  match update.status {
    :waiting if previous is none and update.area.size == naming.places.size =>
      "Asked for {wording.in_short(naming)}"
    :waiting if previous is none => "Asked for {wording.summary(update.area, city)}"
    :waiting => "Accepted the wider area"
    :offered(wider) => "Offered to add {wording.summary(wider.difference(update.area), city)}"
    :answered(number) => "Answered by release {number}"
    :refused(reason) => "Refused: {reason.label.lower_ascii()}"
    :withdrawn if previous is some(:offered(_)) => "Declined the wider area"
    :withdrawn => "Withdrawn"
  }
}
