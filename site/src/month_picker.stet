import editing { Draft }
import ../../share/months { Month, Months }

// A box to tick for each month.
pub view MonthPicker(legend: Str, edit chosen: Draft<Months>) {
  <fieldset>
    <legend>{legend}</legend>
    <div class="choices months">
      for month in Month.all {
        <label>
          <input type="checkbox" aria-label={month.title} value={month} checked={edit @chosen}/>
          {month.short}
        </label>
      }
    </div>
  </fieldset>
}
