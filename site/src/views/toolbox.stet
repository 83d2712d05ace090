// The tools, and the tenant and contents that Paint is loaded with.
import icons { Icon }
import ../rules/spaces { BinSize }
import ../state/kitchen
import ../state/painting { Tool }
import ./marks { FoodIcon, TenantDot }
import ./wording { inches }

pub view Toolbox() {
  <div class="toolbox screen-only" class.is-idle={painting.tool != :paint}>
    <div class="line">
      <Choices label="Tool"><ToolButtons/></Choices>
      <Choices label="Bin"><SizeButtons/></Choices>
    </div>
    <Choices label="Tenant"><TenantButtons/></Choices>
    <Choices label="Holds"><FoodButtons/></Choices>
  </div>
}

view Choices(label: Str, children: view()) {
  <div class="choices" role="group" aria-label={label}>
    <span class="caption" aria-hidden="true">{label}</span>
    <div class="buttons">children()</div>
  </div>
}

table icon_of(tool: Tool) -> icons.Drawing {
  :paint  => icons.paintbrush
  :move   => icons.hand
  :tray   => icons.inbox
  :wire   => icons.grid_3x3
  :vacate => icons.eraser
}

view ToolButtons() {
  for tool in Tool.all {
    <button class="tool" aria-pressed={painting.tool == tool} on.click={painting.choose_tool(tool)}>
      <Icon name={icon_of(tool)}/>{tool.label}
    </button>
  }
}

view SizeButtons() {
  for size in BinSize.all {
    <button
      class="paint"
      aria-pressed={painting.size == size}
      disabled={painting.food is none}
      on.click={painting.choose_size(size)}
    >
      "{size.label} {inches(size.inches)}"
    </button>
  }
}

view TenantButtons() {
  if kitchen.cooler.tenants.is_empty() {
    <span class="muted">"Add a business under Tenants, and then paint its spaces here."</span>
  }
  for tenant in kitchen.cooler.tenants {
    <button
      class="paint"
      data-tip={tenant.name}
      aria-pressed={painting.tenant?.id == tenant.id}
      on.click={painting.choose_tenant(tenant.id)}
    >
      <TenantDot id={tenant.id}/>{tenant.tag}
    </button>
  }
}

view FoodButtons() {
  for food in kitchen.cooler.order.foods {
    <button
      class="paint"
      data-tip={food.label}
      aria-pressed={painting.food == food}
      on.click={painting.choose_food(food)}
    >
      <FoodIcon food={food}/>{food.short_label}
    </button>
  }
  <button
    class="paint"
    data-tip="Rented, with no bin in it"
    aria-pressed={painting.food is none}
    on.click={painting.choose_food(none)}
  >
    <Icon name={icons.square_dashed}/>"Nothing"
  </button>
}
