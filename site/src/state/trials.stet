// An amount that's being tried for one entry. It's no part of the decision until it's kept.
import ../amounts { Amount }

pub data Trial { option: Size, at: Size, amount: Amount }

pub var current: Trial? = none

internal fn start(tried: Trial) { @current = tried }

pub fn put_back() { @current = none }
