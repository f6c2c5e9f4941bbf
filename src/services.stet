// The meals, bags and assistance that were asked for on each pairing.
import ./codes { Category }
import ./pairings { Pairing }
import ./remarks { Remark }
import ./review { Issue, Problem, any_holds, none_waivable }

// What a remark asks for, whoever it's for.
pub data Request { category: Category, code: Text, note: Text? }

// A traveler has one meal on a flight, and the wrong one could be unsafe for them.
pub spec fn Request.clashes_with(self, other: Request) -> Bool {
  @category == :meal and other.category == :meal and @code != other.code
}

pub fn request_in(remark: Remark) -> Request {
  claim is_asked_by(result, remark)

  Request { category: remark.category, code: remark.code, note: remark.note }
}

pub spec fn is_asked_by(request: Request, remark: Remark) -> Bool {
  request.category == remark.category
    and request.code == remark.code
    and request.note == remark.note
}

// Agents often enter a request again after a rebooking, so one service may have several remarks.
pub data Service { request: Request, remarks: List<Size> } where not remarks.is_empty()

pub type Services { requested: Map<Pairing, List<Service>> = Map() }

pub fn Services.new() -> Services { Services {} }

// The remark with this index is behind one of the pairing's services.
pub spec fn Services.records(self, pairing: Pairing, index: Size, request: Request) -> Bool {
  @requested.get(pairing) is some(services) and has_remark(services, index, request)
}

pub spec fn has_remark(services: [Service], index: Size, request: Request) -> Bool {
  any service in services { service.request == request and service.remarks.has(index) }
}

pub spec fn Services.has_other_meal(self, pairing: Pairing, request: Request) -> Bool {
  any index: Size, other: Request {
    @records(pairing, index, other) and request.clashes_with(other)
  }
}

pub fn Services.request(edit self, index: Size, request: Request, pairings: [Pairing]) {
  claim @adds_to(old self, index, request, pairings)

  for done, pairing in pairings {
    invariant @adds_to(old self, index, request, pairings[..done])

    add_request(edit @requested.get_or_insert(pairing, []), index, request)
  }
}

// The request is on these pairings now, and nothing else has changed.
spec fn Services.adds_to(
  self,
  before: Services,
  index: Size,
  request: Request,
  pairings: [Pairing],
) -> Bool {
  every pairing: Pairing, other_index: Size, other: Request {
    @records(pairing, other_index, other)
      == (before.records(pairing, other_index, other)
        or (other_index == index and other == request and pairings.has(pairing)))
  }
}

fn add_request(edit services: List<Service>, index: Size, request: Request) {
  claim every other_index: Size, other: Request {
    has_remark(services, other_index, other)
      == (has_remark(old services, other_index, other)
        or (other_index == index and other == request))
  }

  if services.find_where(service => service.request == request) is some(at) {
    services[at].remarks.push(index)
  } else {
    services.push(Service { request, remarks: [index] })
  }
}

fn is_in_conflict(service: Service, services: [Service]) -> Bool {
  claim result == any index: Size, other: Request {
    has_remark(services, index, other) and service.request.clashes_with(other)
  }

  prove every other in services { has_remark(services, other.remarks[0], other.request) }
  service.request.category is :meal
    and services.any(
      other => other.request.category is :meal and other.request.code != service.request.code
    )
}

pub fn Services.attached_to(self, pairing: Pairing) -> List<Service> {
  // Only a meal is ever left off, and only if there's a different one.
  claim every index: Size, request: Request {
    has_remark(result, index, request)
      == (@records(pairing, index, request) and not @has_other_meal(pairing, request))
  }

  services = @requested.get(pairing) else return []
  services.filter(service => not is_in_conflict(service, services))
}

pub spec fn Services.assists(self, pairing: Pairing, code: Text) -> Bool {
  opaque
  any index: Size, request: Request {
    @records(pairing, index, request) and request.category == :assistance and request.code == code
  }
}

pub fn Services.assistance_codes(self, pairing: Pairing) -> List<Text> {
  claim every code: Text { result.has(code) == @assists(pairing, code) }

  services = @requested.get(pairing) else return []
  prove every service in services { @records(pairing, service.remarks[0], service.request) }
  services.filter_map(service => {
    if service.request.category is :assistance { service.request.code } else { none }
  })
}

// Each meal that's left off a flight is queued for that traveler and flight.
pub spec fn Services.queues_clashes(self, issues: [Issue]) -> Bool {
  every pairing: Pairing, index: Size, request: Request {
    if @records(pairing, index, request) and @has_other_meal(pairing, request) {
      has_clash(issues, index, pairing)
    }
  }
}

pub spec fn has_clash(issues: [Issue], index: Size, pairing: Pairing) -> Bool {
  any issue in issues {
    issue.problem == :meals_conflict
      and issue.remark == index
      and issue.traveler == pairing.traveler
      and issue.entries == [pairing.entry]
  }
}

pub fn Services.issues(self) -> List<Issue> {
  claim not any_holds(result) and none_waivable(result)
  claim @queues_clashes(result)

  var issues = List<Issue>()
  for pairing, services in @requested {
    invariant every done: Pairing, index: Size, request: Request {
      if not _rest.has(done) and @records(done, index, request) and @has_other_meal(done, request) {
        has_clash(issues, index, done)
      }
    }

    issues.append(issues_on(pairing, services))
  }

  issues
}

fn issues_on(pairing: Pairing, services: [Service]) -> List<Issue> {
  claim not any_holds(result) and none_waivable(result)
  claim every index: Size, request: Request, other_index: Size, other: Request {
    if has_remark(services, index, request)
        and has_remark(services, other_index, other)
        and request.clashes_with(other) {
      has_clash(result, index, pairing)
    }
  }

  var issues = List<Issue>()
  for at, service in services {
    invariant every done in services[..at] {
      if is_in_conflict(done, services) {
        every index in done.remarks { has_clash(issues, index, pairing) }
      }
    }

    if is_in_conflict(service, services) {
      issues.append(issues_for(:meals_conflict, service.remarks, pairing))
    } else if service.request.category is :bag {
      // The repeat may be a second bag.
      issues.append(issues_for(:repeated_bag, service.remarks[1..], pairing))
    }
  }

  issues
}

fn issues_for(problem: Problem, remarks: [Size], pairing: Pairing) -> List<Issue> {
  proved require problem is :meals_conflict | :repeated_bag
  claim not any_holds(result) and none_waivable(result)
  claim if problem == :meals_conflict {
    every index in remarks { has_clash(result, index, pairing) }
  }

  remarks.map(remark => Issue {
    problem,
    remark,
    traveler: pairing.traveler,
    entries: [pairing.entry],
  })
}
