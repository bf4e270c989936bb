# Transaction ID matcher

An HTTP service that pairs each response in an uploaded signal trace with the request that it
answers, and flags reused IDs and orphan responses.
