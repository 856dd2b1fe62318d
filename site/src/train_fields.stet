// A train's date, time and seats, in the forms that add a survey and correct one.
import editing { Draft }
import ../../src/surveys { Train }
import ./layout { Field }

pub view TrainFields(edit train: Draft<Train>) {
  <Field label="Date" type="date" value={edit @train.date} required/>
  <Field label="Leaves its first stop at" type="time" value={edit @train.departs} required/>
  <Field label="Seats (optional)" inputmode="numeric" value={edit @train.seats}/>
}
