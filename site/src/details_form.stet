// What a study is called, and what's measured in it.
import editing { Draft }
import ../../src/study { Details }
import ./layout { Field }

pub view DetailsFields(edit details: Draft<Details>) {
  <Field
    label="Title"
    value={edit @details.title}
    placeholder="Oak leaves from the quad"
    required
    autofocus
  />
  <Field
    label="What's measured"
    value={edit @details.quantity}
    placeholder="Blade length"
    required
  />
  <Field label="Unit" value={edit @details.unit} placeholder="mm" required/>
  <p class="muted">"What's measured and its unit are fixed once the first session opens."</p>
  <div>
    <label>
      "Method (optional)"
      <textarea
        rows="3"
        value={edit @details.method}
        placeholder="Lay the leaf flat, and measure from its tip to where the stalk begins."
      ></textarea>
    </label>
  </div>
}
