// Rules that compare several calls. These functions exist only to be proved, and nothing runs them.
part of plan

// With the page's own advice, the plan neither leaves out a color that's found nor adds one.
pub fn a_color_is_cleared_just_if_it_is_found(painting: Painting, id: AreaId) -> Bool {
  require painting.areas.has(id)
  claim result

  assessments = assess_all(painting, is_behind: false)
  recommended = recommendations(assessments)
  plan = plan_for(painting, recommended)
  is_found = assess(painting, id).advice is :recommend(_)
  prove recommended.has(id) == is_found
  prove if is_found { is_sound(painting, recommended, id) }
  prove if not is_found {
    every jar in plan.jars { not jar.colors.has(id) }
  }

  prove if not is_found { plan.jars.count(jar => jar.colors.has(id)) == 0 }
  plan.not_cleared.has(id) != is_found
}

// The size of her jars changes neither which are in the plan nor their colors.
pub fn the_jar_size_leaves_the_plan(
  take painting: Painting,
  recommended: Map<AreaId, Blend>,
  size: JarSize?,
) -> Bool {
  claim result

  before = plan_for(painting, recommended)
  _ = painting.set_jar_size(copy painting.jar_size, size)
  plan_for(painting, recommended) == before
}

proof fn a_multiple_serves_alike(
  painting: Painting,
  recommended: Map<AreaId, Blend>,
  id: AreaId,
  large: Blend,
  small: Blend,
) {
  require any factor: Int { is_multiple(large, small, factor) }
  require may_serve(painting, recommended, id, large)

  claim may_serve(painting, recommended, id, small)

  spec factor = large.portions[0].parts / small.portions[0].parts
  measures.a_multiple_lies_at_the_same_place(painting.shelf, large, small, factor)
  prove every trial in painting.trials_on(id) {
    is_same_liquid(trial.blend, large) == is_same_liquid(trial.blend, small)
  } by {
    measures.a_multiple_is_the_same_liquid(large, small, factor, trial.blend)
  }

  prove promises.is_from_the_shelf(painting.shelf, small)
}
