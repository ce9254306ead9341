{"first_step": 1000, "steps": 500, "micro_batch": 16, "accumulation": 2, "workers": 8, "samples_seen": 192000}
