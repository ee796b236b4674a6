{"step":{"asking":{"predict":{"aim":{"wrong_way":{"axis":"z","turn":"plus"}},"start":"plus_z","pulses":[{"axis":"y","turn":"plus"},{"axis":"z","turn":"plus"},{"axis":"x","turn":"plus"}]}}},"answers":[{"start":"plus_z","pulses":[{"axis":"x","turn":"plus"}],"end":"minus_y"},{"start":"plus_z","pulses":[{"axis":"z","turn":"half"},{"axis":"y","turn":"minus"}],"end":"minus_x"},{"start":"plus_z","pulses":[{"axis":"y","turn":"plus"}],"end":"plus_x"},{"start":"plus_z","pulses":[{"axis":"y","turn":"plus"},{"axis":"z","turn":"half"}],"end":"minus_x"},{"start":"plus_z","pulses":[{"axis":"y","turn":"minus"},{"axis":"z","turn":"plus"},{"axis":"x","turn":"half"}],"end":"minus_y"},{"start":"plus_z","pulses":[{"axis":"x","turn":"plus"},{"axis":"z","turn":"plus"}],"end":"minus_x"},{"start":"plus_z","pulses":[{"axis":"x","turn":"plus"}],"end":"minus_y"},{"start":"plus_z","pulses":[{"axis":"y","turn":"plus"},{"axis":"z","turn":"plus"}],"end":"minus_y"}],"practice":{"habit":{"wrong_way":{"axis":"z","turn":"plus"}},"rung":2,"misses":1,"opening":"ground"},"log":[{"question":{"predict":{"aim":{"wrong_way":{"axis":"x","turn":"plus"}},"start":"plus_z","pulses":[{"axis":"x","turn":"plus"}]}},"answer":{"start":"plus_z","pulses":[{"axis":"x","turn":"plus"}],"end":"minus_y"}},{"question":{"predict":{"aim":{"swapped":"yz"},"start":"plus_z","pulses":[{"axis":"z","turn":"half"},{"axis":"y","turn":"minus"}]}},"answer":{"start":"plus_z","pulses":[{"axis":"z","turn":"half"},{"axis":"y","turn":"minus"}],"end":"minus_x"}},{"question":{"steer":{"start":"plus_z","goal":"plus_x"}},"answer":{"start":"plus_z","pulses":[{"axis":"y","turn":"plus"}],"end":"plus_x"}},{"question":{"predict":{"aim":"stops_short","start":"plus_z","pulses":[{"axis":"y","turn":"plus"},{"axis":"z","turn":"half"}]}},"answer":{"start":"plus_z","pulses":[{"axis":"y","turn":"plus"},{"axis":"z","turn":"half"}],"end":"minus_x"}},{"question":{"predict":{"aim":{"wrong_way":{"axis":"z","turn":"plus"}},"start":"plus_z","pulses":[{"axis":"y","turn":"minus"},{"axis":"z","turn":"plus"},{"axis":"x","turn":"half"}]}},"answer":{"start":"plus_z","pulses":[{"axis":"y","turn":"minus"},{"axis":"z","turn":"plus"},{"axis":"x","turn":"half"}],"end":"minus_y"},"cause":{"wrong_way":{"axis":"z","turn":"plus"}}},{"question":{"predict":{"aim":{"wrong_way":{"axis":"z","turn":"plus"}},"start":"plus_z","pulses":[{"axis":"x","turn":"plus"},{"axis":"z","turn":"plus"}]}},"answer":{"start":"plus_z","pulses":[{"axis":"x","turn":"plus"},{"axis":"z","turn":"plus"}],"end":"minus_x"},"cause":{"wrong_way":{"axis":"z","turn":"plus"}}},{"question":{"steer":{"start":"plus_z","goal":"minus_y"}},"answer":{"start":"plus_z","pulses":[{"axis":"x","turn":"plus"}],"end":"minus_y"}},{"question":{"predict":{"aim":{"wrong_way":{"axis":"z","turn":"plus"}},"start":"plus_z","pulses":[{"axis":"y","turn":"plus"},{"axis":"z","turn":"plus"}]}},"answer":{"start":"plus_z","pulses":[{"axis":"y","turn":"plus"},{"axis":"z","turn":"plus"}],"end":"minus_y"},"cause":{"wrong_way":{"axis":"z","turn":"plus"}}},{"question":{"predict":{"aim":{"wrong_way":{"axis":"z","turn":"plus"}},"start":"plus_z","pulses":[{"axis":"x","turn":"plus"},{"axis":"z","turn":"plus"}]}},"answer":{"start":"plus_z","pulses":[{"axis":"x","turn":"plus"},{"axis":"z","turn":"plus"}],"end":"minus_x"},"cause":{"wrong_way":{"axis":"z","turn":"plus"}}},{"question":{"predict":{"aim":{"wrong_way":{"axis":"z","turn":"plus"}},"start":"plus_z","pulses":[{"axis":"x","turn":"plus"},{"axis":"z","turn":"plus"}]}},"answer":{"start":"plus_z","pulses":[{"axis":"x","turn":"plus"},{"axis":"z","turn":"plus"}],"end":"plus_x"}},{"question":{"predict":{"aim":{"wrong_way":{"axis":"z","turn":"plus"}},"start":"plus_z","pulses":[{"axis":"y","turn":"plus"},{"axis":"z","turn":"plus"}]}},"answer":{"start":"plus_z","pulses":[{"axis":"y","turn":"plus"},{"axis":"z","turn":"plus"}],"end":"plus_y"}}],"outcomes":[]}
