// Circled minus rejected, as pictures.
import ../drawing/plate
import ../drawing/toning
import ../evidence
import ./canvas { Canvas }

pub view Subtraction() {
  live plates = plate.expose(evidence.sheets)

  <div class="sum">
    <Exposure
      pixels={toning.average(@plates.circled, toning.red)}
      label="The circled faces, averaged"
    >
      <strong class="circled">"{@plates.circled.faces} circled"</strong> ", averaged"
    </Exposure>
    <span class="sign" aria-hidden="true">"−"</span>
    <Exposure
      pixels={toning.average(@plates.rejected, toning.blue)}
      label="The rejected faces, averaged"
    >
      <strong class="rejected">"{@plates.rejected.faces} rejected"</strong> ", averaged"
    </Exposure>
    <span class="sign" aria-hidden="true">"="</span>
    <Exposure pixels={toning.difference(@plates)} label="The difference">
      <strong class="circled">"More of this"</strong> ", "
      <strong class="rejected">"less of this"</strong>
    </Exposure>
  </div>
}

view Exposure(pixels: List<u8>, label: Str, children: view()) {
  <figure>
    <div class="plate">
      <Canvas scene={:pixels(pixels)} pixels={plate.size} label={label}/>
      if evidence.sheets.is_empty() { <span class="blank">"Nothing judged yet"</span> }
    </div>
    <figcaption>children()</figcaption>
  </figure>
}
