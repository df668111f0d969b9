// The query strings that several routes take. A service is named there and not in the path, since
// its name can be any text.
import server/http
import ./facts { Service }

pub data Named is http.Query { service: Service }
pub data Ends is http.Query { from: Service, to: Service }
