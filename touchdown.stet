// Counts a wafer's dies for a prober's control loop.
