.refusal { overflow-wrap: anywhere }
