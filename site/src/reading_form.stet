// Entering the reading for one code.
import calls { Seen }
import notices
import widgets/dialog
import widgets/toasts
import ../../src/entry { Reading }
import ../../src/readings
import ../../src/sheet { Status, Turn }
import ../../src/study { Details }

var may_be_sealed = false
var has_been_shown = false

// When a field goes, as when a session ends, Stet quotes its text in a notice that stays until it's
// dismissed. A notice doesn't say which field it's from, so once a reading's field has been shown,
// none may quote any text.
task take_back_quotes {
  run while @has_been_shown
  restart on notices.all

  for notice in notices.all {
    if notice.is_status and not notice.quote.is_empty() {
      notice.choose(:dismiss)
      toasts.show("What you were typing may not have been saved.", kind: :warning, duration: 0s)
    }
  }
}

// If a form's own save gets no answer, the page quotes what was typed until that's dismissed, even
// though it may have been sealed. So this sends it instead, and mustn't be passed the form.
action seal(id: Text, seen: Seen<Turn>, reading: Reading) {
  overlap if running

  await Server.readings.record(id, seen, reading) catch error {
    @may_be_sealed = error.kind is :uncertain
    fail error
  }

  @may_be_sealed = true
}

fn entered(reading: Reading) -> Reading { reading }

// The browser mustn't store or suggest what's typed here, since that would show an earlier reading.
pub view ReadingForm(id: Text, details: Details, turn: Turn, on.done) {
  live decision = calls.deciding_on(turn)

  task mark_as_shown { @has_been_shown = true }

  fn skip() {
    await Server.readings.skip(id, @decision.seen)
    on.done()
  }

  fn withdraw() {
    detail = "It will count as missing, unless you enter another before the session ends."
    if await dialog.confirm("Withdraw your reading for {turn.code}?", detail, accept: "Withdraw") {
      await skip()
    }
  }

  <form
    class="card reading"
    autocomplete="off"
    data-never-store=""
    on.submit={
      is_revisit = turn.status is not :waiting  // Otherwise, the next code takes this one's place.
      seal(id, @decision.seen, entered(form))
      await until not seal.running
      if is_revisit and @may_be_sealed { on.done() }
    }
  >
    <p class="muted">{prompt(turn.status)}</p>
    <p><span id="current-code" class="code">{turn.code}</span></p>
    <div>
      <label>
        "{details.quantity} ({details.unit})"
        <input
          name="reading"
          inputmode="decimal"
          aria-describedby="current-code"
          autocomplete="off"
          required
          autofocus
        />
      </label>
    </div>
    <button class="primary">"Seal this reading"</button>
    <div class="row">
      match turn.status {
        :waiting => <button type="button" class="ghost" on.click={await skip()}>
          "Skip for now"
        </button>
        :sealed => <button type="button" class="ghost" on.click={await withdraw()}>
          "Withdraw my reading"
        </button>
        :skipped => {}
      }
      if turn.status is not :waiting {
        <button type="button" class="ghost" on.click={on.done()}>"Cancel"</button>
      }
    </div>
  </form>
}

table prompt(status: Status) -> Str {
  :waiting => "Find the specimen labeled"
  :skipped => "Go back to the specimen labeled"
  :sealed  => "Replace your reading for"
}
