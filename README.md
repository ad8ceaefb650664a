# axles

A C library that checks every run of a truck's axles against weight limits and permits.
