{"step":{"asking":{"predict":{"aim":{"wrong_way":{"axis":"x","turn":"minus"}},"start":"plus_x","pulses":[{"axis":"y","turn":"plus"},{"axis":"x","turn":"minus"},{"axis":"z","turn":"plus"}]}}},"answers":[{"start":"plus_z","pulses":[{"axis":"x","turn":"plus"}],"end":"minus_y"},{"start":"minus_x","pulses":[{"axis":"z","turn":"minus"},{"axis":"x","turn":"half"}],"end":"minus_y"},{"start":"plus_y","pulses":[{"axis":"z","turn":"plus"}],"end":"minus_x"},{"start":"minus_z","pulses":[{"axis":"x","turn":"half"},{"axis":"y","turn":"plus"}],"end":"plus_x"},{"start":"plus_y","pulses":[{"axis":"x","turn":"plus"},{"axis":"z","turn":"half"},{"axis":"y","turn":"plus"}],"end":"plus_x"},{"start":"plus_x","pulses":[{"axis":"y","turn":"minus"},{"axis":"x","turn":"minus"},{"axis":"z","turn":"minus"}],"end":"minus_x"},{"start":"plus_z","pulses":[{"axis":"y","turn":"plus"}],"end":"plus_x"},{"start":"minus_x","pulses":[{"axis":"z","turn":"plus"},{"axis":"x","turn":"minus"},{"axis":"y","turn":"plus"}],"end":"minus_x"},{"start":"minus_x","pulses":[{"axis":"z","turn":"minus"},{"axis":"x","turn":"minus"}],"end":"plus_z"},{"start":"minus_x","pulses":[{"axis":"z","turn":"plus"},{"axis":"x","turn":"minus"}],"end":"minus_z"},{"start":"plus_y","pulses":[{"axis":"x","turn":"plus"}],"end":"plus_z"},{"start":"plus_z","pulses":[{"axis":"x","turn":"minus"},{"axis":"z","turn":"minus"}],"end":"minus_x"}],"practice":{"habit":{"wrong_way":{"axis":"x","turn":"minus"}},"rung":2,"misses":1},"log":[{"question":{"predict":{"aim":{"wrong_way":{"axis":"x","turn":"plus"}},"start":"plus_z","pulses":[{"axis":"x","turn":"plus"}]}},"answer":{"start":"plus_z","pulses":[{"axis":"x","turn":"plus"}],"end":"minus_y"}},{"question":{"predict":{"aim":"stops_short","start":"minus_x","pulses":[{"axis":"z","turn":"minus"},{"axis":"x","turn":"half"}]}},"answer":{"start":"minus_x","pulses":[{"axis":"z","turn":"minus"},{"axis":"x","turn":"half"}],"end":"minus_y"}},{"question":{"steer":{"start":"plus_y","goal":"minus_x"}},"answer":{"start":"plus_y","pulses":[{"axis":"z","turn":"plus"}],"end":"minus_x"}},{"question":{"predict":{"aim":{"wrong_way":{"axis":"y","turn":"plus"}},"start":"minus_z","pulses":[{"axis":"x","turn":"half"},{"axis":"y","turn":"plus"}]}},"answer":{"start":"minus_z","pulses":[{"axis":"x","turn":"half"},{"axis":"y","turn":"plus"}],"end":"plus_x"}},{"question":{"predict":{"aim":"always_flips","start":"plus_y","pulses":[{"axis":"x","turn":"plus"},{"axis":"z","turn":"half"},{"axis":"y","turn":"plus"}]}},"answer":{"start":"plus_y","pulses":[{"axis":"x","turn":"plus"},{"axis":"z","turn":"half"},{"axis":"y","turn":"plus"}],"end":"plus_x"}},{"question":{"predict":{"aim":{"wrong_way":{"axis":"x","turn":"minus"}},"start":"plus_x","pulses":[{"axis":"y","turn":"minus"},{"axis":"x","turn":"minus"},{"axis":"z","turn":"minus"}]}},"answer":{"start":"plus_x","pulses":[{"axis":"y","turn":"minus"},{"axis":"x","turn":"minus"},{"axis":"z","turn":"minus"}],"end":"minus_x"},"cause":{"wrong_way":{"axis":"x","turn":"minus"}}},{"question":{"steer":{"start":"plus_z","goal":"plus_x"}},"answer":{"start":"plus_z","pulses":[{"axis":"y","turn":"plus"}],"end":"plus_x"}},{"question":{"predict":{"aim":{"wrong_way":{"axis":"x","turn":"minus"}},"start":"minus_x","pulses":[{"axis":"z","turn":"plus"},{"axis":"x","turn":"minus"},{"axis":"y","turn":"plus"}]}},"answer":{"start":"minus_x","pulses":[{"axis":"z","turn":"plus"},{"axis":"x","turn":"minus"},{"axis":"y","turn":"plus"}],"end":"minus_x"},"cause":{"wrong_way":{"axis":"x","turn":"minus"}}},{"question":{"predict":{"aim":{"wrong_way":{"axis":"x","turn":"minus"}},"start":"minus_x","pulses":[{"axis":"z","turn":"minus"},{"axis":"x","turn":"minus"}]}},"answer":{"start":"minus_x","pulses":[{"axis":"z","turn":"minus"},{"axis":"x","turn":"minus"}],"end":"plus_z"},"cause":{"wrong_way":{"axis":"x","turn":"minus"}}},{"question":{"predict":{"aim":{"wrong_way":{"axis":"x","turn":"minus"}},"start":"minus_x","pulses":[{"axis":"z","turn":"plus"},{"axis":"x","turn":"minus"}]}},"answer":{"start":"minus_x","pulses":[{"axis":"z","turn":"plus"},{"axis":"x","turn":"minus"}],"end":"minus_z"},"cause":{"wrong_way":{"axis":"x","turn":"minus"}}},{"question":{"steer":{"start":"plus_y","goal":"plus_z"}},"answer":{"start":"plus_y","pulses":[{"axis":"x","turn":"plus"}],"end":"plus_z"}},{"question":{"predict":{"aim":{"wrong_way":{"axis":"x","turn":"minus"}},"start":"plus_z","pulses":[{"axis":"x","turn":"minus"},{"axis":"z","turn":"minus"}]}},"answer":{"start":"plus_z","pulses":[{"axis":"x","turn":"minus"},{"axis":"z","turn":"minus"}],"end":"minus_x"},"cause":{"wrong_way":{"axis":"x","turn":"minus"}}},{"question":{"predict":{"aim":{"wrong_way":{"axis":"x","turn":"minus"}},"start":"plus_y","pulses":[{"axis":"x","turn":"minus"}]}},"answer":{"start":"plus_y","pulses":[{"axis":"x","turn":"minus"}],"end":"minus_z"}},{"question":{"predict":{"aim":{"wrong_way":{"axis":"x","turn":"minus"}},"start":"plus_y","pulses":[{"axis":"x","turn":"minus"},{"axis":"y","turn":"minus"}]}},"answer":{"start":"plus_y","pulses":[{"axis":"x","turn":"minus"},{"axis":"y","turn":"minus"}],"end":"plus_x"}},{"question":{"predict":{"aim":{"wrong_way":{"axis":"x","turn":"minus"}},"start":"minus_y","pulses":[{"axis":"z","turn":"half"},{"axis":"x","turn":"minus"},{"axis":"y","turn":"half"}]}},"answer":{"start":"minus_y","pulses":[{"axis":"z","turn":"half"},{"axis":"x","turn":"minus"},{"axis":"y","turn":"half"}],"end":"minus_z"},"cause":{"wrong_way":{"axis":"x","turn":"minus"}}}],"outcomes":[]}
