# Encyclopedia Revert Watch

An HTTP service that finds undone edits from repeated content fingerprints, and ranks encyclopedia
pages by sustained back-and-forth disagreement. So far, it stores the revisions that a feed posts.
