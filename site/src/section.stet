// A wall's cross-section.
import ../../share/wall { Course, Wall }
import ./lowering { Lowering }
import ./section_shapes { Profile }
import ./wording

// With `lowering`, it picks out what that takes down.
pub view Section(wall: Wall, planned: Course, lowering: Lowering? = none, ...svg) {
  live profile = Profile(planned)
  live left = lowering?.leaves(wall)

  <svg
    viewBox="14 0 172 168"
    class.correcting={lowering is some(:correction(_, _))}
    role="img"
    aria-label="Cross-section: {wording.heights(wall)}"
    ...
  >
    <path class="frame" d={@profile.frame()}/>
    for block in @profile.blocks(wall, @left) key (block.part, block.course) {
      <path class="block part-{block.part.name} is-{block.condition.name}" d={block.outline}/>
    }
    if wall.score() == planned and @left is none { <path class="cope" d={@profile.cope()}/> }
    <path class="ground" d="M16,{section_shapes.ground + 0.5}H184"/>
    if lowering is some(:strip(course)) {
      <path class="string cut" d="M16,{@profile.level(course)}H184"/>
    } else if lowering is none and not wall.is_level() and wall.score() > 0 {
      <path class="string" d="M16,{@profile.level(wall.score())}H184"/>
    }
    <text x="56" y="165">"near"</text>
    <text x="144" y="165">"far"</text>
  </svg>
}

pub view SectionKey() {
  <ul class="key">
    <li>
      <svg viewBox="0 0 20 12" aria-hidden="true"><path class="is-counted" d={swatch}/></svg>
      "Counted"
    </li>
    <li>
      <svg viewBox="0 0 20 12" aria-hidden="true"><path class="is-uncounted" d={swatch}/></svg>
      "Laid, not yet counted"
    </li>
    <li>
      <svg viewBox="0 0 20 12" aria-hidden="true"><path class="is-missing" d={swatch}/></svg>
      "Holding the crew back"
    </li>
  </ul>
}

const swatch = "M1,11L2,1H18L19,11Z"
