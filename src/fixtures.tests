// What the tests share. A scene starts on March 1, 2027, so February has just ended.
import server/scenarios { TestClient }
import ../share/periods { Period }
import ./account { signed_in }
import ./people { invited }

pub const january = Period { year: 2027, month: 1 }
pub const february = Period { year: 2027, month: 2 }
pub const march = Period { year: 2027, month: 3 }
pub const april = Period { year: 2027, month: 4 }

pub fn founder() -> TestClient { signed_in("admin") }
pub fn bookkeeper(name: Str = "bea") -> TestClient { invited(name, :bookkeeper).0 }
pub fn viewer() -> TestClient { invited("vic", :viewer).0 }
