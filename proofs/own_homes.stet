// Lemmas for the laws that a project is on its own shorthand's home.

import ../forms/hosts { Host }
import ../locator { Classifier, Project }
import ../proved { has_shorthand_or_home, is_own_home, stays_home }

pub proof fn project_is_on_its_home(classifier: Classifier, text: Str, project: Project) {
  require classifier.grammar.read(text) == :found(:project(project))

  claim has_shorthand_or_home(classifier, text, project)

  home_is_unique(classifier, project)
}

// No two shorthands have the same name.
pub proof fn home_is_unique(classifier: Classifier, project: Project) {
  claim every host: Host {
    if classifier.grammar.is_home_of(project, host) { is_own_home(classifier, project, host) }
  }
}

pub proof fn given_project_stays_home(classifier: Classifier, project: Project) {
  require classifier.grammar.gives(project)

  claim any shorthand in classifier.grammar.options.shorthands {
    shorthand.name == project.shorthand and stays_home(shorthand, project)
  }
}
