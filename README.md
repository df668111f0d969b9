# Failure Origin Finder

An HTTP service that stores a call graph and each service's first anomaly time in an incident, and names the services where the incident may have begun.
