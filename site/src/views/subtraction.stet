// Circled minus rejected, as pictures.
import ../drawing/plate
import ../drawing/toning
import ../one_sheet
import ./canvas { Canvas }

pub view Subtraction() {
  live plates = plate.expose(one_sheet.sheets_read)

  <div class="scope">
    <label>
      <input
        type="checkbox"
        role="switch"
        autocomplete="off"
        checked={one_sheet.is_on}
        on.change={one_sheet.turn(checked)}
      />
      "This sheet only"
    </label>
    if one_sheet.is_on { <p class="going-by">{one_sheet.notice}</p> }
  </div>
  <div class="sum">
    <Exposure
      pixels={toning.average(@plates.circled, toning.red)}
      label="The circled faces, averaged"
    >
      <strong class="circled">"{@plates.circled.faces} circled"</strong> ", averaged"
    </Exposure>
    <span class="sign" aria-hidden="true">"−"</span>
    <Exposure
      pixels={toning.average(@plates.rejected, toning.blue)}
      label="The rejected faces, averaged"
    >
      <strong class="rejected">"{@plates.rejected.faces} rejected"</strong> ", averaged"
    </Exposure>
    <span class="sign" aria-hidden="true">"="</span>
    <Exposure pixels={toning.difference(@plates)} label="The difference">
      <strong class="circled">"More of this"</strong> ", "
      <strong class="rejected">"less of this"</strong>
    </Exposure>
  </div>
}

view Exposure(pixels: List<u8>, label: Str, children: view()) {
  <figure>
    <div class="plate">
      <Canvas scene={:pixels(pixels)} pixels={plate.size} label={label}/>
      if one_sheet.sheets_read.is_empty() {
        <span class="blank">
          if one_sheet.is_on { "Not judged yet" } else { "Nothing judged yet" }
        </span>
      }
    </div>
    <figcaption>children()</figcaption>
  </figure>
}
