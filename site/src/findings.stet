// What the checks found. Only the analysts' screens show this.
import icons { Icon }
import ../../share/area { Area }
import ../../src/assessment { Assessment, Verdict }
import ../../src/cautions { Cautions }
import ../../src/city { City }
import ../../src/gap { Gap }
import ../../src/small_group { Digits, Share, SmallGroup, Term }
import ./wording

pub view VerdictBadge(verdict: Verdict) {
  match verdict {
    :clear => <span class="badge success">"Safe to release"</span>
    :risky => <span class="badge warning">"Allowed, with a caution"</span>
    :too_few => <span class="badge danger">"Blocked: too few"</span>
    :too_close => <span class="badge danger">"Blocked: too close to a release"</span>
    :incomplete => <span class="badge">"Figures missing"</span>
    :published(number) => <span class="badge primary">"Public as release {number}"</span>
  }
}

// Goes with a VerdictBadge, where there's no room for the Findings.
pub view WrongFigures(marked: Area, city: City) {
  if not marked.is_empty() {
    <small class="muted wrong-figures">
      "Marked as wrong: {wording.all_of(marked, city.neighborhoods)}"
    </small>
  }
}

// The neighborhoods whose small number of people could be worked out.
pub fn exposed_by(found: Assessment) -> Area {
  var exposed = if found.verdict is :too_few { copy found.area } else { Set<Int>() }
  for gap in found.gaps { exposed.add_all(gap.area) }
  for group in found.cautions.small_groups { exposed.add_all(group.area) }
  exposed
}

pub view Findings(found: Assessment, city: City) {
  if found.verdict is :published(number) {
    <Check tone={:passed}>"This total is already public, as release {number}."</Check>
  } else if found.people is some(total) {
    <Checks total={total} found={found} city={city}/>
  } else {
    <Check tone={:failed}>
      "There's no figure for {wording.all_of(found.missing, city.neighborhoods)}."
    </Check>
  }
  <CautionChecks cautions={found.cautions} is_linked={found.is_linked} city={city}/>
}

view Checks(total: Int, found: Assessment, city: City) {
  if total < city.minimum {
    <Check tone={:failed}>"It's below the minimum of {city.minimum}."</Check>
  } else {
    <Check tone={:passed}>"It meets the minimum of {city.minimum}."</Check>
  }
  if found.gaps.is_empty() {
    <Check tone={:passed}>{no_gaps(found, city.minimum)}</Check>
  }
  for i, gap in found.gaps key i { <GapCheck gap={gap} city={city}/> }
}

fn no_gaps(found: Assessment, minimum: Int) -> Text {
  // A whole's release that's inside a part's area can't be subtracted, so it isn't counted.
  which = if found.is_linked {
    "that a reader could subtract, or subtract it from"
  } else {
    "around it or inside it"
  }

  match found.compared {
    0 if found.is_linked => "There's no release {which}."
    0 => "No release contains this area or lies inside it."
    1 => "It differs by at least {minimum} from the one release {which}."
    else => "It differs by at least {minimum} from each of the {found.compared} releases {which}."
  }
}

pub view GapCheck(gap: Gap, city: City) {
  <Check tone={:failed}>
    "Subtracting reveals {wording.people(gap.people)} {who_and_where(gap.area, gap.who, gap.people, city)}."
    <Sum terms={gap.terms} leaves="{gap.people}"/>
  </Check>
}

// As in "in Alder and Birch". Where counts are linked, it's as in "in Alder who are in Grants and
// not in Under 65, or in Birch who are in Grants".
fn who_and_where(area: Area, shares: [Share], people: Int, city: City) -> Text {
  if shares.is_empty() { return "in {wording.all_of(area, city.neighborhoods)}" }
  are = if people == 1 { "is" } else { "are" }
  phrases = shares.map(share => {
    who = match share.who {
      :count(title) => "{title}"
      :outside(whole, part) => "{whole} and not in {part}"
      :rest(breakdown) => "the rest of “{breakdown}”"
    }

    "in {wording.all_of(share.area, city.neighborhoods)} who {are} in {who}"
  })

  phrases.join(", or ")
}

// ## Cautions
// These two list every field, so that neither compiles until it has words for a new reason.

// What the question before publishing says of them.
pub fn warnings(cautions: Cautions) -> Text {
  Cautions { small_groups, more_groups: _, is_unfinished, added_later, marked_wrong } = cautions
  var text = ""
  if not small_groups.is_empty() {
    text.add("With earlier releases, it reveals a small group. ")
  }

  if not added_later.is_empty() {
    text.add("Part of its area may have been carved out of a released one. ")
  }

  if not marked_wrong.is_empty() { text.add("It includes a figure that's marked as wrong. ") }
  if is_unfinished { text.add("It couldn't be fully checked. ") }
  text
}

view CautionChecks(cautions: Cautions, is_linked: Bool, city: City) {
  Cautions { small_groups, more_groups, is_unfinished, added_later, marked_wrong } = cautions
  whose = if is_linked { "the linked counts'" } else { "this count's" }

  for i, group in small_groups key i { <SmallGroupCheck group={group} city={city}/> }
  if more_groups > 0 {
    <Check tone={:caution}>
      "It reveals {more_groups.with_noun("more small group", "more small groups")}. Those above are the smallest."
    </Check>
  }
  if not added_later.is_empty() {
    <Check tone={:caution}>{carved_out(added_later, whose, city)}</Check>
  }
  if is_unfinished {
    <Check tone={:caution}>
      "The check against all of {whose} releases together couldn't be finished, so it may reveal a small group."
    </Check>
  }
  if not marked_wrong.is_empty() {
    <Check tone={:caution}>{includes_wrong(marked_wrong, city)}</Check>
  }
}

view SmallGroupCheck(group: SmallGroup, city: City) {
  live how_many = "{if group.is_exact { "" } else { "at most " }}{wording.people(group.people)}"
  live releases = (group.terms.size - 1).with_noun("release", "releases")
  live place = who_and_where(group.area, group.who, group.people, city)
  live times = if group.times == "2" { "twice" } else { "{with_commas(group.times)} times" }

  <Check tone={:caution}>
    "Together with {@releases}, it reveals {@how_many} {@place}."
    if group.times != "1" {
      " This sum counts each of them {if group.is_exact { "" } else { "at least " }}{@times}."
    } else if not group.is_exact {
      " This sum counts some of them more than once."
    }
    <Sum terms={group.terms} leaves={group.leaves}/>
  </Check>
}

fn carved_out(added: Area, whose: Str, city: City) -> Text {
  names = wording.all_of(added, city.neighborhoods)
  (was, it) = if added.size == 1 { ("was", "it") } else { ("were", "each") }
  "{names} {was} added after {whose} first release, so {it} may have been carved out of a released neighborhood."
}

fn includes_wrong(marked: Area, city: City) -> Text {
  names = wording.all_of(marked, city.neighborhoods)
  if marked.size == 1 {
    "The figure for {names} is marked as wrong, and this total includes it."
  } else {
    "The figures for {names} are marked as wrong, and this total includes them."
  }
}

// ## The parts of a check

// The arithmetic that a reader could do, set out as on paper. The first term is never subtracted.
view Sum(terms: [Term], leaves: Digits) {
  <dl class="sum">
    for i, term in terms key i {
      <dt>
        if term.number is some(number) {
          <a href="/answers/{number}">"Release {number}"</a>
        } else {
          "This total"
        }
        if term.title is some(title) { " " <small>{title}</small> }
      </dt>
      <dd>
        if term.sign < 0 { "− " } else if i > 0 { "+ " }
        if term.multiple != "1" { "{with_commas(term.multiple)} × " }
        {term.people.with_commas()}
      </dd>
    }
    <dt>"Leaves"</dt>
    <dd>{with_commas(leaves)}</dd>
  </dl>
}

fn with_commas(digits: Str) -> Text {
  var text = ""
  for at in 0..digits.size {
    if at > 0 and (digits.size - at) % 3 == 0 { text.add(",") }
    text.push(digits[at])
  }

  text
}

type Tone = passed | caution | failed

view Check(tone: Tone, children: view()) {
  <div class="check {tone.name}">
    match tone {
      :passed => <Icon name={icons.circle_check}/>
      :caution => <Icon name={icons.triangle_alert}/>
      :failed => <Icon name={icons.circle_x}/>
    }
    <div>children()</div>
  </div>
}

expect with_commas("999") == "999"
expect with_commas("1000000000000000000000") == "1,000,000,000,000,000,000,000"
