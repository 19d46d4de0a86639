// The fields that say what a bag looks like. A form may have two bags, so `side` names each group
// of radio buttons, which lets the arrow keys move within it.
import editing { Draft }
import ../../share/bags { BagSize, Color, Side }
import ./suitcase { Suitcase }

pub view ColorPicker(side: Side, edit color: Draft<Color>) {
  <fieldset>
    <legend>"Main color"</legend>
    <div class="colors">
      for choice in Color.all {
        <label>
          <input type="radio" name="color-{side.name}" value={choice} checked={edit @color}/>
          <span
            class="swatch"
            class.dots={choice is :patterned}
            style.background-color={choice.paint}
          ></span>
          {choice.label}
        </label>
      }
    </div>
  </fieldset>
}

// The sizes are drawn in the color that has been chosen.
pub view SizePicker(side: Side, edit size: Draft<BagSize>, color: Color?) {
  <fieldset>
    <legend>"Size"</legend>
    <div class="sizes">
      for choice in BagSize.all {
        <label>
          <input type="radio" name="size-{side.name}" value={choice} checked={edit @size}/>
          <Suitcase color={color else :gray} size={choice}/>
          {choice.label}
          <small>{choice.hint}</small>
        </label>
      }
    </div>
  </fieldset>
}
