// The fields for adding a count or editing one.
import editing { Draft }
import ../../src/counts { CountDetails }
import ./layout { Field }

pub view CountFields(edit count: Draft<CountDetails>) {
  <Field
    label="Title"
    value={edit @count.title}
    placeholder="Home repair grant recipients, 2026"
    required
    autocomplete="off"
  />
  <div>
    <label>"Who is counted" <textarea rows="3" value={edit @count.description}></textarea></label>
    <small class="muted">"The title and this description are public."</small>
  </div>
  <label>
    <input type="checkbox" role="switch" checked={edit @count.is_open}/> "Open to requests"
  </label>
}
