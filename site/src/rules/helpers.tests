import ./catalog { Request }

pub fn request_for(id: Str) -> Request {
  catalog.find(id) else panic("the town has no such design")
}

// A test that calls one of these runs once for each of its designs.
pub fn each_request() -> Request { catalog.requests[each(0..catalog.requests.size)] }

pub fn each_request_with_baffles() -> Request { request_for(each("pail", "umbrella", "owl")) }

pub fn each_request_without_baffles() -> Request {
  request_for(each("acorn", "heart", "herring", "ship", "fox", "butterfly"))
}
