// The fields that say what a bag looks like. A form may have two bags, so `side` names each group
// of radio buttons, which lets the arrow keys move within it.
import editing { Draft }
import ../../share/bags { Bag, BagSize, Color, Side }
import ./layout { Field }
import ./suitcase { Suitcase }

pub view BagFields(side: Side, edit bag: Draft<Bag>) {
  <Field label="Flight number" value={edit @bag.flight} required/>
  <Field label="Day it landed" type="date" value={edit @bag.landed} required/>
  <ColorPicker side={side} color={edit @bag.color}/>
  <SizePicker side={side} size={edit @bag.size} color={@bag.color.value()}/>
}

pub view ColorPicker(side: Side, edit color: Draft<Color>) {
  <fieldset>
    <legend>"Main color"</legend>
    <div class="colors">
      for choice in Color.all {
        <label>
          <input type="radio" name="color-{side.name}" value={choice} checked={edit @color}/>
          <span
            class="swatch"
            class.dots={choice is :patterned}
            style.background-color={choice.paint}
          ></span>
          {choice.label}
        </label>
      }
    </div>
  </fieldset>
}

// The sizes are drawn in the color that has been chosen.
pub view SizePicker(side: Side, edit size: Draft<BagSize>, color: Color?) {
  <fieldset>
    <legend>"Size"</legend>
    <div class="sizes">
      for choice in BagSize.all {
        <label>
          <input type="radio" name="size-{side.name}" value={choice} checked={edit @size}/>
          <Suitcase color={color else :gray} size={choice}/>
          {choice.label}
          <small>{choice.hint}</small>
        </label>
      }
    </div>
  </fieldset>
}
