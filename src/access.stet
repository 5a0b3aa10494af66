// Who may do what. One server is one county, and everyone who is signed in may read all of it.
import server/http

pub const supervisor_role = 1

pub type Supervisor = http.Staff<Text>
