import ../drawing/anatomy { Expression }
import ../remarks { Remark }
import ./canvas { Canvas }

// The photographer, and what she's saying.
pub view Speech(remark: Remark) {
  <div class="speech">
    <div class="face">
      <Canvas scene={:photographer(Expression(remark.face))} pixels={200} label="The photographer"/>
    </div>
    <p role="status">"“{remark.text}”"</p>
  </div>
}
