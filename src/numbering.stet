// Numbers models as they're first met, since the solver knows things by their positions.
import ./names { Model }

pub type Numbering { pub readonly models: List<Model> = [], positions: Map<Model, Size> = Map() }
  claim every position, model in @models { @positions.get(model) == position }
  claim every model, position in @positions { @models.get(position) == model }

pub fn Numbering.new() -> Numbering { Numbering {} }

pub fn Numbering.position(self, model: Model) -> Size {
  @positions.get(model) else panic("the model has been added")
}

// Returns each model's position.
pub fn Numbering.add_all(edit self, models: [Model]) -> List<Size> {
  claim (old @models).is_prefix_of(@models)
  claim result.size == models.size
    and every i, position in result { @models.get(position) == models[i] }

  var found = List<Size>()
  for model in models { found.push(@add(model)) }

  found
}

fn Numbering.add(edit self, model: Model) -> Size {
  claim (old @models).is_prefix_of(@models) and @models.get(result) == model

  if @positions.get(model) is some(position) { return position }
  @positions[model] = @models.size
  @models.push(model)
  @models.size - 1
}
