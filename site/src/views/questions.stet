// What the clerk still has to resolve, each with its likeliest answers.
import icons { Icon }
import ../desk
import ../display/course
import ../display/narration { member_names, motion_name, names_of, reason_for, short_name }
import ../reading/pairing/minutes { Unlisted }
import ../resolving
import ../rules/floor { Place }
import ../rules/outcome { Outcome }
import ../rules/review { fork_at }
import ../rules/standing { Gap, standing_of }
import ../spotlight
import ./line_tools { ItemPicker }

pub view Questions() {
  live count = desk.review.questions.size

  <section class="column to-resolve" aria-labelledby="questions-title">
    <h2 id="questions-title">
      "To resolve" <small>{@count.with_noun("question", "questions")}</small>
    </h2>
    <ul class="scroll questions" tabindex="-1">
      for question in desk.review.questions key "{question}" {
        <li class="question">
          match question {
            :no_outcome(item) => <NoOutcome item={item}/>
            :was_it_pulled(item) => <WasItPulled item={item}/>
            :not_listed(unlisted) => <NotListed unlisted={unlisted}/>
            :which_item(at) => <WhichItem at={at}/>
            :what_was_pulled(at) => <WhatWasPulled place={desk.review.log[at].place}/>
            :stray_vote(at) => <StrayVote at={at}/>
            :missing_vote(at) => <LooseMotion at={at} problem="has no clear vote"/>
            :nothing_to_amend(at) => <LooseMotion at={at} problem="with no motion to amend"/>
            :which_member(place, name, members) => <AboutMember place={place}>
              "Is “{name}” {member_names(desk.review, members, " or ")}?"
            </AboutMember>
            :which_business(place) => <AboutMember place={place}>
              "Which item is the recusal or vote on?"
            </AboutMember>
          }
        </li>
      }
      if @count == 0 {
        <li class="all-clear">
          <Icon name={icons.badge_check}/>
          <strong>"Every item has its outcome."</strong>
          <button class="primary" on.click={desk.show(:summary)}>"See the summary"</button>
        </li>
      }
    </ul>
  </section>
}

fn likely_outcomes(item: Int, gap: Gap) -> List<Outcome> {
  match gap {
    :vote_falls => {
      given = standing_of(desk.review.log, item).outcome() else return []
      if given == :failed { [given] } else { [given, :failed] }
    }
    :unmentioned if desk.review.items[item].is_routine => [:noted, :not_reached]
    :unmentioned => [:not_reached, :withdrawn]
    :undecided | :pulled | :only_amended => [:postponed, :no_action]
    :no_vote | :unclear_vote => [:approved, :failed]
    :reopened | :in_question | :singled_out | :maybe_pulled => []
    :moved_again | :conflict | :vetoed | :notes_changed => []
  }
}

view NoOutcome(item: Int) {
  listed = desk.review.items.get(item) else return
  some(:unresolved(gap)) = desk.review.fates.get(item) else return

  <h3>
    <small>
      {if gap == :vote_falls { "Its vote can't stand" } else { "No outcome" }}
    </small> <span>{listed.name()}</span>
  </h3>
  <p>
    "{reason_for(desk.review, item, gap)} "
    if course.last_word_on(desk.review, item) is some(at) {
      line = desk.review.log[at].place.line
      <button class="link" on.click={spotlight.go_to_line(line)}>"Line {line + 1}"</button>
    }
  </p>
  <div class="answers">
    if gap == :vote_falls and course.line_at_fault(desk.review, item) is some(line) {
      <button
        class="small"
        aria-label="Edit the line: {listed.name()}"
        on.click={resolving.open_line(line)}
      >
        "Edit the line"
      </button>
    }
    for outcome in likely_outcomes(item, gap) {
      <button
        class="small"
        aria-label="{outcome.label}: {listed.name()}"
        on.click={resolving.record(item, outcome)}
      >
        {outcome.label}
      </button>
    }
    <button
      class="small"
      aria-label="Choose an outcome for {listed.name()}"
      on.click={resolving.open_ruling(item)}
    >
      "Choose…"
    </button>
  </div>
}

view WasItPulled(item: Int) {
  name = (desk.review.items.get(item) else return).name()
  lines = Set.of(desk.review.places_singling_out(item).map(place => place.line)).keys()

  <h3><small>"Singled out from a bundle"</small> <span>"Was {name} pulled?"</span></h3>
  for line in lines { <Quote place={Place { line, clause: 0 }}/> }
  <div class="answers">
    <button
      class="small"
      aria-label="It was pulled: {name}"
      on.click={resolving.say_if_pulled(item, true)}
    >
      "It was pulled"
    </button>
    <button
      class="small"
      aria-label="It stayed in: {name}"
      on.click={resolving.say_if_pulled(item, false)}
    >
      "It stayed in"
    </button>
  </div>
}

view WhichItem(at: Int) {
  fork = fork_at(desk.review.log, at) else return
  (discussed, other) = (names_of(desk.review, fork.discussed), names_of(desk.review, fork.other))
  lines = Set.of((fork.mentions + [fork.place]).map(place => place.line)).keys()

  <h3><small>"Which item?"</small> <span>"Was the motion on {discussed} or {other}?"</span></h3>
  for line in lines { <Quote place={Place { line, clause: 0 }}/> }
  <div class="answers">
    for side, (name, items) in [(discussed, fork.discussed), (other, fork.other)] key side {
      <button
        class="small named"
        aria-label="It was on {name} (line {fork.place.line + 1})"
        on.click={resolving.say_motion_was_on(fork.place, items)}
      >
        "It was on {name}"
      </button>
    }
  </div>
}

view NotListed(unlisted: Unlisted) {
  item = desk.review.items.get(unlisted.item) else return

  <h3><small>"Not on the agenda"</small> <span>{item.title}</span></h3>
  <Quote place={unlisted.place}/>
  <div class="answers">
    <button class="small" on.click={resolving.mark(unlisted.place, :added)}>
      "Add as new business"
    </button>
    if unlisted.guess is some(guess) and not desk.review.is_unlisted(guess) {
      <button class="small" on.click={resolving.pair(unlisted.place, guess)}>
        "It's {short_name(desk.review, guess)}"
      </button>
    }
    <ItemPicker
      place={unlisted.place}
      prompt="Pair with"
      on.pick={resolving.pair(unlisted.place, value)}
    />
    <button class="small" on.click={resolving.mark(unlisted.place, :aside)}>"Leave it out"</button>
  </div>
}

view WhatWasPulled(place: Place) {
  has_named_one = desk.review.log.any(it => it.place == place and it.event is :remark(:pulled(_)))

  <h3>
    <small>"Pulled from a bundle"</small>
    <span>
      if has_named_one { "What else was pulled?" } else { "Which item was pulled?" }
    </span>
  </h3>
  <Quote place={place}/>
  <div class="answers">
    <ItemPicker
      place={place}
      prompt="It was"
      on.pick={resolving.say_what_was_pulled(place, value)}
    />
    <button class="small" on.click={resolving.mark(place, :nothing_else_pulled)}>
      if has_named_one { "No others were" } else { "None was" }
    </button>
    <button class="small" on.click={resolving.open_line(place.line)}>"Edit the line"</button>
  </div>
}

view StrayVote(at: Int) {
  moment = desk.review.log.get(at) else return
  :remark(:stray(vote)) = moment.event else return
  is_on_amendment = vote.about == :amendment

  <h3>
    <small>"Vote with no motion"</small>
    <span>
      if is_on_amendment { "No amendment was pending" } else { "What was this vote on?" }
    </span>
  </h3>
  <Quote place={moment.place}/>
  <div class="answers">
    if not is_on_amendment {
      <ItemPicker
        place={moment.place}
        prompt="A motion to approve"
        on.pick={resolving.pair(moment.place, value)}
      />
    }
    <button class="small" on.click={resolving.open_line(moment.place.line)}>"Edit the line"</button>
    <button class="small" on.click={resolving.mark(moment.place, :left_loose)}>
      "Leave it out"
    </button>
  </div>
}

view LooseMotion(at: Int, problem: Str) {
  moment = desk.review.log.get(at) else return
  :ended(motion, _) = moment.event else return

  <h3><small>"Loose end"</small> <span>"{motion_name(motion, moment.pending)} {problem}"</span></h3>
  <Quote place={motion.place}/>
  <div class="answers">
    <button class="small" on.click={resolving.open_line(motion.place.line)}>"Edit the line"</button>
    <button class="small" on.click={resolving.mark(motion.place, :left_loose)}>
      "Leave it as it is"
    </button>
  </div>
}

view AboutMember(place: Place, children: view()) {
  <h3><small>"Members"</small> <span>children()</span></h3>
  <Quote place={place}/>
  <div class="answers">
    <button class="small" on.click={resolving.open_line(place.line)}>"Edit the line"</button>
    <button class="small" on.click={resolving.mark(place, :left_loose)}>"Leave it as it is"</button>
  </div>
}

view Quote(place: Place) {
  <p class="quote">
    <button class="link" on.click={spotlight.go_to_line(place.line)}>
      "Line {place.line + 1}"
    </button>
    ": " <q>{desk.meeting.notes.lines().get(place.line)?.trim() else ""}</q>
  </p>
}
