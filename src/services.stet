// The meals, bags and assistance that were asked for on each pairing.
import ./codes { Category }
import ./pairings { Pairing }
import ./remarks { Remark }
import ./review { Issue, Problem }

// Agents often enter a request again after a rebooking, so one service may have several remarks.
pub data Service { category: Category, code: Text, note: Text?, remarks: List<Size> }

pub type Services { requested: Map<Pairing, List<Service>> = Map() }

pub fn Services.new() -> Services { Services {} }

// The remark with this index is behind one of the pairing's services.
pub spec fn Services.records(self, pairing: Pairing, index: Size, category: Category) -> Bool {
  @requested.get(pairing) is some(services) and has_remark(services, index, category)
}

spec fn has_remark(services: [Service], index: Size, category: Category) -> Bool {
  any service in services { service.category == category and service.remarks.has(index) }
}

spec fn Services.keeps(self, before: Services) -> Bool {
  every pairing: Pairing, index: Size, category: Category {
    if before.records(pairing, index, category) { @records(pairing, index, category) }
  }
}

pub fn Services.request(edit self, index: Size, remark: Remark, pairings: [Pairing]) {
  claim every pairing in pairings { @records(pairing, index, remark.category) }
  claim @keeps(old self)

  for done, pairing in pairings {
    invariant every earlier in pairings[..done] { @records(earlier, index, remark.category) }
    invariant @keeps(old self)

    add_request(edit @requested.get_or_insert(pairing, []), index, remark)
  }
}

fn add_request(edit services: List<Service>, index: Size, remark: Remark) {
  claim has_remark(services, index, remark.category)
  claim every other: Size, category: Category {
    if has_remark(old services, other, category) { has_remark(services, other, category) }
  }

  if services.find_where(service => service.is_repeated_by(remark)) is some(at) {
    services[at].remarks.push(index)
  } else {
    services.push(Service {
      category: remark.category,
      code: remark.code,
      note: remark.note,
      remarks: [index],
    })
  }
}

fn Service.is_repeated_by(self, remark: Remark) -> Bool {
  @category == remark.category and @code == remark.code and @note == remark.note
}

// A traveler has one meal on a flight, and the wrong one could be unsafe for them.
fn is_in_conflict(service: Service, services: [Service]) -> Bool {
  service.category is :meal
    and services.any(other => other.category is :meal and other.code != service.code)
}

pub fn Services.attached_to(self, pairing: Pairing) -> List<Service> {
  // Assistance is never left off.
  claim every index: Size {
    if @records(pairing, index, :assistance) { has_remark(result, index, :assistance) }
  }

  services = @requested.get(pairing) else return []
  services.filter(service => not is_in_conflict(service, services))
}

pub fn Services.issues(self) -> List<Issue> {
  var issues = List<Issue>()
  for pairing, services in @requested {
    for service in services {
      if is_in_conflict(service, services) {
        issues.append(issues_for(:meals_conflict, service.remarks, pairing))
      } else if service.category is :bag {
        // The repeat may be a second bag.
        issues.append(issues_for(:repeated_bag, service.remarks[1..], pairing))
      }
    }
  }

  issues
}

fn issues_for(problem: Problem, remarks: [Size], pairing: Pairing) -> List<Issue> {
  remarks.map(remark => Issue {
    problem,
    remark,
    traveler: pairing.traveler,
    entries: [pairing.entry],
  })
}
