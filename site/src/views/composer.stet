// The dialog in which the pilot writes home.
import icons { Icon }
import unicode
import widgets/dialog
import widgets/tabs
import ../rules/calendar { age_after, year_of }
import ../rules/matters { Choice, Matter, no, yes }
import ../rules/outlook { Outlook, outlook_for }
import ../rules/twin { Note }
import ../session { Draft }
import ../words/letters { pilots_letter }
import ../words/matter_words { label, topic }
import ../words/units { time_span }
import ./card_picker { CardPicker }
import ./paper { Paper, TwinsLetter }

live arrival_day = session.game.ship.now.seen_on_earth()
live is_twin_gone = session.known_death is not none

pub view WriteButton(children: view()) {
  <button disabled={not session.game.can_write()} on.click={session.start_writing()}>
    <Icon name={icons.pen_line}/>
    if session.game.has_written_today() { "Sent for today" } else { children() }
  </button>
}

pub view Composer() {
  if session.is_writing {
    <dialog.Dialog
      class="composer"
      aria-label="Write to {session.cast.twin}"
      on.close={session.stop_writing()}
    >
      <Form/>
    </dialog.Dialog>
  }
}

view Form() {
  // The draft can outlast the news that it answers, if the saved game is cut back.
  live card = if session.game.can_enclose(session.draft.card) { session.draft.card } else { none }
  live note = session.game.draft(session.draft.advice, unicode.trim(session.draft.own_words), @card)

  fn send() {
    session.send(@note.advice, @note.own_words, @note.card)

    // The button that opened the dialog is disabled now, so it can't take the focus back.
    Window.focus("desk")
  }

  <form on.submit={send()}>
    <Heading/>
    if session.unread_letter is some(id) {
      <section class="answering" aria-label="The letter that you’re answering" tabindex="0">
        <TwinsLetter id={id}/>
      </section>
    }
    <Contents note={@note}/>
    <div class="draft">
      <Paper
        class="pilot"
        prose={pilots_letter(@note, session.cast)}
        postmark="Written in {year_of(session.game.today())}"
      />
      <label>
        "A line of your own"
        <input
          maxlength="140"
          autocomplete="off"
          placeholder="Optional"
          value={session.draft.own_words}
          on.input={session.revise(Draft { ..session.draft, own_words: value })}
        />
      </label>
    </div>
    <div class="row buttons">
      <button type="button" class="ghost end" on.click={session.stop_writing()}>"Not now"</button>
      <button class="primary"><Icon name={icons.send}/>"Send"</button>
    </div>
  </form>
}

view Heading() {
  live twin = session.cast.twin

  <hgroup>
    <h2>"Write to {@twin}"</h2>
    <p class="arrival">
      "This will take {time_span(@arrival_day - session.game.today())}, and arrive in {year_of(@arrival_day)}"
      if @is_twin_gone {
        ". {@twin} has died, but you can still write."
      } else {
        ", when {@twin} is {age_after(@arrival_day)}. It has room for one piece of advice and one card."
      }
    </p>
  </hgroup>
}

table Part | title: Str {
  advice   | "Advice"
  card     | "A card"
}

view Contents(note: Note) {
  var part = if note.card is none { Part.advice } else { Part.card }

  <div class="contents">
    <tabs.Tabs
      id="contents"
      aria-label="What to send"
      items={Part.all}
      selected={@part}
      on.select={@part = value}
    >
      view label(item) {
        is_chosen = if item == :advice { note.advice is not none } else { note.card is not none }

        {item.title}
        if is_chosen { <Icon name={icons.check}/> }
      }
    </tabs.Tabs>
    <tabs.Panel id="contents">
      match @part {
        :advice => <Matters/>
        :card => <CardPicker/>
      }
    </tabs.Panel>
  </div>
}

view Matters() {
  var is_unfolded = false
  live far_off = Matter.all.filter(
    matter => outlook_for(matter, session.news, @arrival_day) == :unmentioned(:far_off)
  )

  <div class="matters">
    <ul aria-label="Advice">
      for matter in Matter.all {
        if not @far_off.has(matter) { <MatterRow matter={matter}/> }
      }
    </ul>
    if not @far_off.is_empty() {
      <button
        id="fold"
        type="button"
        class="ghost small"
        aria-expanded={@is_unfolded}
        on.click={@is_unfolded = not @is_unfolded}
      >
        <Icon name={if @is_unfolded { icons.chevron_down } else { icons.chevron_right }}/>
        {@far_off.size.with_noun("far-off matter")}
      </button>
      <ul aria-label="Far-off advice">
        for matter in @far_off {
          if @is_unfolded or session.draft.advice?.matter == matter {
            // Taking the advice back folds its row away, and the focus mustn't go with it.
            <MatterRow matter={matter} on.take_back={if not @is_unfolded { Window.focus("fold") }}/>
          }
        }
      </ul>
    }
  </div>
}

view MatterRow(matter: Matter, on.take_back) {
  live prospect = outlook_for(matter, session.news, @arrival_day)
  live is_timely = not @is_twin_gone and @prospect is :in_time(_) | :unmentioned(:open | :coming)
  live last_advice = session.game.copies.last_where(note => note.advice?.matter == matter)?.advice

  fn toggle(choice: Choice) {
    advice = if session.draft.advice == choice { none } else { some(choice) }
    session.revise(Draft { ..session.draft, advice })
    if advice is none { on.take_back() }
  }

  <li class.timely={@is_timely}>
    <div>
      <strong>{topic(matter)}</strong>
      if not @is_twin_gone { <small>{outlook_text(matter, @prospect)}</small> }
    </div>
    for choice in [yes(matter), no(matter)] key choice.is_yes {
      <button
        type="button"
        class="small"
        aria-pressed={session.draft.advice == choice}
        on.click={toggle(choice)}
      >
        {label(choice)}
        if @last_advice == choice { " (sent)" }
      </button>
    }
  </li>
}

fn outlook_text(matter: Matter, prospect: Outlook) -> Text {
  match prospect {
    :settled(is_yes) => "Settled: {label(Choice { matter, is_yes }).lower_ascii()}"
    :in_time(closes) => "Asked · in time for {year_of(closes)}"
    :too_late(closes) => "Asked · too late for {year_of(closes)}"
    :unmentioned(:far_off) => "Too far off to be remembered"
    :unmentioned(:coming) => "Early, but it may keep"
    :unmentioned(:open) => "Likely to matter by then"
    :unmentioned(:past) => "Likely to be settled by then"
  }
}
