// What typed text can turn out to be, and why it may be refused.

import ./forms/addresses { WebAddress }
import ./forms/flaw { Flaw }
import ./forms/hosts { Endpoint, Host }
import ./forms/logins { Login }
import ./forms/paths { LocalPath }
import ./forms/projects { Project }

pub table Form | title: Str {
  web          | "web address"
  path         | "local path"
  login        | "remote login"
  endpoint     | "host and port"
  project      | "project shorthand"
  search       | "search"
}

pub type Location =
  | web(WebAddress)
  | path(LocalPath)
  | login(Login)
  | endpoint(Endpoint)
  | project(Project)
  | search(Text)

pub fn Location.form(self) -> Form {
  match self {
    :web(_) => :web
    :path(_) => :path
    :login(_) => :login
    :endpoint(_) => :endpoint
    :project(_) => :project
    :search(_) => :search
  }
}

// The host of a web address, a login or an endpoint.
pub spec fn Location.host(self) -> Host? {
  match self {
    :web(address) => address.host
    :login(login) => login.host
    :endpoint(endpoint) => endpoint.host
    :path(_) | :project(_) | :search(_) => none
  }
}

// No part that a caller might put on a command line begins with -, except a search's text.
pub spec fn Location.is_no_option(self) -> Bool {
  match self {
    :web(address) => address.is_no_option()
    :path(path) => not path.text.starts_with("-")
    :login(login) => login.is_no_option()
    :endpoint(endpoint) => endpoint.is_no_option()
    :project(project) => project.is_no_option()
    :search(_) => true
  }
}

pub type Refusal =
  | empty
  | unrecognized  // No enabled form fits.
  | unknown_scheme(Text)
  | disabled(Form)         // The text says that it's a form that the caller didn't enable.
  | malformed(Form, Flaw)  // The text says what it is, and then isn't a valid one.

pub Refusal is Shown {
  fn text(self) -> Text {
    match self {
      :empty => "nothing was typed"
      :unrecognized => "that isn't in any form that's accepted here"
      :unknown_scheme(name) => "the scheme {name}: isn't supported here"
      :disabled(form) => "a {form.title} isn't accepted here"
      :malformed(form, flaw) => "that isn't a valid {form.title}: {flaw.message}"
    }
  }
}
