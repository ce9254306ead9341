{"first_step": 0, "steps": 1000, "micro_batch": 8, "accumulation": 4, "workers": 2, "samples_seen": 64000}
