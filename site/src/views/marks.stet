// Small marks that several parts of the page share.
import icons { Icon }
import ../rules/categories { Id }
import ../rules/findings { Problem }
import ../rules/names { hue_of }
import ../state/catalog

// A dot in the color of a shelf's branch.
pub view Swatch(shelf: Id) {
  hue = hue_of(catalog.tree, shelf)

  <span class="swatch" class.gray={hue is none} style.--hue={hue else 0}></span>
}

pub table problem_label(problem: Problem) -> Str {
  :starved   => "Starved"
  :crowded   => "Crowded"
  :unmatched => "Matches nothing"
}

pub view ProblemIcon(problem: Problem) {
  drawing = match problem {
    :starved => icons.funnel_x
    :crowded => icons.layers
    :unmatched => icons.circle_dashed
  }

  <span
    class="problem {problem.name}"
    role="img"
    aria-label={problem_label(problem)}
    data-tip={problem_label(problem)}
  >
    <Icon name={drawing}/>
  </span>
}

pub view ProblemIcons(shelf: Id) {
  for finding in catalog.problems.filter(it => it.shelf == shelf) key finding.problem {
    <ProblemIcon problem={finding.problem}/>
  }
}
