// The councils that scenes start from. sample.tests has a larger one, with some history.
import server/scenarios { TestClient }
import ../employers { EmployerName }
import ./accounts { invited }
import ./actions { all_voted, closed, opened, seated }

// Olga is an administrator, and the rest are members.
pub data Cast {
  olga: TestClient,
  ana: TestClient,
  ben: TestClient,
  cy: TestClient,
  di: TestClient,
  eve: TestClient,
  fay: TestClient,
  gus: TestClient,
}

// Ana declares the first employer, and so on.
fn cast_working_for(employers: [EmployerName?; 7]) -> Cast {
  Cast {
    olga: invited("Olga", :admin).0,
    ana: seated("Ana", employers[0]),
    ben: seated("Ben", employers[1]),
    cy: seated("Cy", employers[2]),
    di: seated("Di", employers[3]),
    eve: seated("Eve", employers[4]),
    fay: seated("Fay", employers[5]),
    gus: seated("Gus", employers[6]),
  }
}

// These have six votes in play.
pub fn four_groups() -> Cast {
  cast_working_for(["Acme", "Acme", "Acme", "Birch Labs", "Birch Labs", "Cedar", none])
}

pub fn four_colleagues_at(employer: EmployerName) -> Cast {
  cast_working_for([employer, employer, employer, employer, "Cedar", none, none])
}

pub const short_name = "UC Berkeley"
pub const long_name = "University of California, Berkeley"
pub const both_names = "UC Berkeley / University of California, Berkeley"

// Four colleagues have declared two names, and nothing is linked.
pub fn split_colleagues() -> Cast {
  cast_working_for([short_name, short_name, long_name, long_name, "Cedar", none, none])
}

// The four colleagues vote yes, the other three no, and Olga closes it.
pub fn vote_four_to_three(cast: Cast, number: Int) {
  Cast { olga, ana, ben, cy, di, eve, fay, gus } = cast
  all_voted([ana, ben, cy, di, eve, fay, gus], number, [:yes, :yes, :yes, :yes, :no, :no, :no])
  closed(olga, number)
}

// Ann, Bo, Cy and Di work for Acme, Ed works for Birch, and Flo and Gus have no employer.
pub fn council_of_seven() -> List<TestClient> {
  acme = ["ann", "bo", "cy", "di"].map(name => seated(name, "Acme"))
  acme + [seated("ed", "Birch"), seated("flo", none), seated("gus", none)]
}

// Returns Olga, who is an administrator, and then Ana, Ben, Cy, Di and Eve, who have no employer.
// Ana has opened proposal 1, with no date.
pub fn council_of_five() -> (TestClient, List<TestClient>) {
  olga = invited("Olga", :admin).0
  members = ["Ana", "Ben", "Cy", "Di", "Eve"].map(name => seated(name, none))
  _ = opened(members[0])
  (olga, members)
}
