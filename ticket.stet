// Names a request. The server chooses both numbers: one for the connection, and one that tells
// apart the requests that are waiting on it.
pub data Ticket { visitor: u64, request: u64 }

Ticket is Ordered
