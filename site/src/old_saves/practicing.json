{"step":{"asking":{"predict":{"aim":{"wrong_way":{"axis":"y","turn":"plus"}},"start":"plus_y","pulses":[{"axis":"z","turn":"plus"},{"axis":"y","turn":"plus"},{"axis":"x","turn":"minus"}]}}},"answers":[{"start":"minus_z","pulses":[{"axis":"y","turn":"minus"},{"axis":"z","turn":"plus"}],"end":"plus_y"},{"start":"plus_y","pulses":[{"axis":"x","turn":"half"},{"axis":"z","turn":"minus"}],"end":"minus_x"},{"start":"minus_x","pulses":[{"axis":"z","turn":"minus"}],"end":"plus_y"},{"start":"plus_x","pulses":[{"axis":"y","turn":"minus"},{"axis":"x","turn":"plus"}],"end":"minus_y"},{"start":"plus_x","pulses":[{"axis":"z","turn":"plus"},{"axis":"x","turn":"minus"},{"axis":"y","turn":"plus"}],"end":"plus_x"},{"start":"minus_y","pulses":[{"axis":"z","turn":"minus"},{"axis":"y","turn":"plus"},{"axis":"x","turn":"plus"}],"end":"plus_y"},{"start":"plus_z","pulses":[{"axis":"y","turn":"plus"}],"end":"minus_x"},{"start":"plus_x","pulses":[{"axis":"y","turn":"plus"},{"axis":"x","turn":"minus"}],"end":"plus_y"},{"start":"minus_z","pulses":[{"axis":"y","turn":"plus"},{"axis":"z","turn":"plus"}],"end":"plus_y"}],"practice":{"habit":{"wrong_way":{"axis":"y","turn":"plus"}},"rung":2,"misses":0},"log":[{"question":{"predict":{"aim":{"wrong_way":{"axis":"x","turn":"plus"}},"start":"plus_z","pulses":[{"axis":"x","turn":"plus"}]}},"answer":{"start":"plus_z","pulses":[{"axis":"x","turn":"plus"}],"end":"minus_y"}},{"question":{"predict":{"aim":{"wrong_way":{"axis":"y","turn":"minus"}},"start":"plus_y","pulses":[{"axis":"x","turn":"plus"},{"axis":"y","turn":"minus"}]}},"answer":{"start":"plus_y","pulses":[{"axis":"x","turn":"plus"},{"axis":"y","turn":"minus"}],"end":"minus_x"}},{"question":{"steer":{"start":"plus_x","goal":"plus_z"}},"answer":{"start":"plus_x","pulses":[{"axis":"y","turn":"minus"}],"end":"plus_z"}},{"question":{"predict":{"aim":{"wrong_way":{"axis":"z","turn":"plus"}},"start":"plus_z","pulses":[{"axis":"y","turn":"plus"},{"axis":"z","turn":"plus"}]}},"answer":{"start":"plus_z","pulses":[{"axis":"y","turn":"plus"},{"axis":"z","turn":"plus"}],"end":"plus_y"}},{"question":{"predict":{"aim":{"wrong_way":{"axis":"z","turn":"minus"}},"start":"minus_z","pulses":[{"axis":"x","turn":"minus"},{"axis":"z","turn":"minus"},{"axis":"y","turn":"plus"}]}},"answer":{"start":"minus_z","pulses":[{"axis":"x","turn":"minus"},{"axis":"z","turn":"minus"},{"axis":"y","turn":"plus"}],"end":"plus_z"}},{"question":{"predict":{"aim":{"wrong_way":{"axis":"x","turn":"minus"}},"start":"plus_y","pulses":[{"axis":"z","turn":"half"},{"axis":"x","turn":"minus"},{"axis":"y","turn":"minus"}]}},"answer":{"start":"plus_y","pulses":[{"axis":"z","turn":"half"},{"axis":"x","turn":"minus"},{"axis":"y","turn":"minus"}],"end":"minus_x"}},{"question":{"steer":{"start":"plus_z","goal":"minus_y"}},"answer":{"start":"plus_z","pulses":[{"axis":"x","turn":"plus"}],"end":"minus_y"}},{"question":{"predict":{"aim":{"wrong_way":{"axis":"z","turn":"plus"}},"start":"plus_z","pulses":[{"axis":"x","turn":"minus"},{"axis":"z","turn":"plus"},{"axis":"y","turn":"minus"}]}},"answer":{"start":"plus_z","pulses":[{"axis":"x","turn":"minus"},{"axis":"z","turn":"plus"},{"axis":"y","turn":"minus"}],"end":"minus_z"}},{"question":{"predict":{"aim":{"wrong_way":{"axis":"z","turn":"minus"}},"start":"plus_z","pulses":[{"axis":"y","turn":"minus"},{"axis":"z","turn":"minus"},{"axis":"x","turn":"minus"}]}},"answer":{"start":"plus_z","pulses":[{"axis":"y","turn":"minus"},{"axis":"z","turn":"minus"},{"axis":"x","turn":"minus"}],"end":"minus_z"}},{"question":{"predict":{"aim":{"wrong_way":{"axis":"z","turn":"plus"}},"start":"minus_z","pulses":[{"axis":"y","turn":"minus"},{"axis":"z","turn":"plus"}]}},"answer":{"start":"minus_z","pulses":[{"axis":"y","turn":"minus"},{"axis":"z","turn":"plus"}],"end":"plus_y"}},{"question":{"predict":{"aim":{"wrong_way":{"axis":"z","turn":"minus"}},"start":"plus_y","pulses":[{"axis":"x","turn":"half"},{"axis":"z","turn":"minus"}]}},"answer":{"start":"plus_y","pulses":[{"axis":"x","turn":"half"},{"axis":"z","turn":"minus"}],"end":"minus_x"}},{"question":{"steer":{"start":"minus_x","goal":"plus_y"}},"answer":{"start":"minus_x","pulses":[{"axis":"z","turn":"minus"}],"end":"plus_y"}},{"question":{"predict":{"aim":{"wrong_way":{"axis":"x","turn":"plus"}},"start":"plus_x","pulses":[{"axis":"y","turn":"minus"},{"axis":"x","turn":"plus"}]}},"answer":{"start":"plus_x","pulses":[{"axis":"y","turn":"minus"},{"axis":"x","turn":"plus"}],"end":"minus_y"}},{"question":{"predict":{"aim":{"wrong_way":{"axis":"x","turn":"minus"}},"start":"plus_x","pulses":[{"axis":"z","turn":"plus"},{"axis":"x","turn":"minus"},{"axis":"y","turn":"plus"}]}},"answer":{"start":"plus_x","pulses":[{"axis":"z","turn":"plus"},{"axis":"x","turn":"minus"},{"axis":"y","turn":"plus"}],"end":"plus_x"},"cause":{"wrong_way":{"axis":"x","turn":"minus"}}},{"question":{"predict":{"aim":{"wrong_way":{"axis":"y","turn":"plus"}},"start":"minus_y","pulses":[{"axis":"z","turn":"minus"},{"axis":"y","turn":"plus"},{"axis":"x","turn":"plus"}]}},"answer":{"start":"minus_y","pulses":[{"axis":"z","turn":"minus"},{"axis":"y","turn":"plus"},{"axis":"x","turn":"plus"}],"end":"plus_y"},"cause":{"wrong_way":{"axis":"y","turn":"plus"}}},{"question":{"steer":{"start":"plus_z","goal":"minus_x"}},"answer":{"start":"plus_z","pulses":[{"axis":"y","turn":"plus"}],"end":"minus_x"},"cause":{"wrong_way":{"axis":"y","turn":"plus"}}},{"question":{"predict":{"aim":{"wrong_way":{"axis":"y","turn":"plus"}},"start":"plus_x","pulses":[{"axis":"y","turn":"plus"},{"axis":"x","turn":"minus"}]}},"answer":{"start":"plus_x","pulses":[{"axis":"y","turn":"plus"},{"axis":"x","turn":"minus"}],"end":"plus_y"},"cause":{"wrong_way":{"axis":"y","turn":"plus"}}},{"question":{"predict":{"aim":{"wrong_way":{"axis":"y","turn":"plus"}},"start":"minus_z","pulses":[{"axis":"y","turn":"plus"},{"axis":"z","turn":"plus"}]}},"answer":{"start":"minus_z","pulses":[{"axis":"y","turn":"plus"},{"axis":"z","turn":"plus"}],"end":"plus_y"},"cause":{"wrong_way":{"axis":"y","turn":"plus"}}},{"question":{"predict":{"aim":{"wrong_way":{"axis":"y","turn":"plus"}},"start":"plus_x","pulses":[{"axis":"y","turn":"plus"}]}},"answer":{"start":"plus_x","pulses":[{"axis":"y","turn":"plus"}],"end":"minus_z"}},{"question":{"predict":{"aim":{"wrong_way":{"axis":"y","turn":"plus"}},"start":"plus_x","pulses":[{"axis":"y","turn":"plus"},{"axis":"x","turn":"half"}]}},"answer":{"start":"plus_x","pulses":[{"axis":"y","turn":"plus"},{"axis":"x","turn":"half"}],"end":"plus_z"}}],"outcomes":["clear"]}
