# Staged Rollout Gatekeeper

An HTTP service that gates staged software releases. SPEC.md describes it.
