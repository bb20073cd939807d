// Who may do what. Handlers look inside rows only through these functions, and don't test the
// caller themselves.
import server/http

pub type Coach = http.Staff<Text>
