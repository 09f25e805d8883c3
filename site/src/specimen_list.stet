// Listing the specimens, before there are any codes.
import icons { Icon }
import ../../share/limits { max_specimens }
import ../../src/specimens
import ./layout { Field }

pub view SpecimenList(id: Text, names: List<Text>) {
  <h2>"Specimens " <span class="badge">"{names.size}"</span></h2>
  if names.is_empty() {
    <p class="muted">
      "Name them so that you can tell them apart. Only you see the names until the study is closed."
    </p>
  } else {
    <ul class="specimens" tabindex="-1">
      for name in names {
        <li>
          <span>{name}</span>
          <button
            class="ghost icon small"
            aria-label="Remove {name}"
            on.click={await Server.specimens.remove(id, name)}
          >
            <Icon name={icons.x}/>
          </button>
        </li>
      }
    </ul>
  }
  <div class="card stack">
    <NamesForm id={id}/>
    <hr/>
    <SeriesForm id={id}/>
  </div>
}

view NamesForm(id: Text) {
  <form
    key={id}
    on.submit={
      await Server.specimens.add(id, form)
      form.reset()
    }
  >
    <div>
      <label>"Names, one on each line" <textarea name="names" rows="3" required></textarea></label>
    </div>
    <button>"Add specimens"</button>
  </form>
}

type SeriesSize = Int where 1 <= it <= max_specimens, "Enter a number from 1 to 100."

view SeriesForm(id: Text) {
  fn add_series(word: Text, count: SeriesSize) {
    await Server.specimens.add(id, List.filled_by(count, i => "{word.trim()} {i + 1}").join("\n"))
  }

  <form
    class="series"
    key={id}
    on.submit={
      await add_series(form)
      form.reset()
    }
  >
    <Field label="Or number them as" name="word" placeholder="Leaf" required/>
    <Field label="From 1 to" name="count" inputmode="numeric" value="10" required/>
    <button>"Add series"</button>
  </form>
}
