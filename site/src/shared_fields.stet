// The fields that more than one of an engineer's forms has.
import editing { Draft }
import ../../share/removal { Note }
import ../../share/replay { Condition }
import ../../src/parts { Part }

pub view WhichPartField(parts: List<Part>, ...select) {
  <label>
    "Which part"
    <select required ...>
      <option value="">"Choose one"</option>
      for part in parts {
        <option value={part.id}>{part.details.title()}</option>
      }
    </select>
  </label>
}

// Neither condition is chosen at first, since a wrong default would skew the whole fleet's replay.
pub view ConditionField(edit condition: Draft<Condition>) {
  <fieldset>
    <legend>"How was it when it came out?"</legend>
    <label>
      <input type="radio" value="failed" checked={edit @condition}/>
      "It had failed"
    </label>
    <label>
      <input type="radio" value="sound" checked={edit @condition}/>
      "It was still sound"
    </label>
  </fieldset>
}

pub view NoteField(edit note: Draft<Note>) {
  <label>
    "What you found"
    <textarea value={edit @note} placeholder="Optional"></textarea>
  </label>
}
